import icons { Icon }
import widgets/dialog
import widgets/shortcuts { Command }
import widgets/toasts
import widgets/tooltips
import ./screens
import ./session
import ./views/briefing { Briefing }
import ./views/debrief_screen { DebriefScreen }
import ./views/field
import ./views/record_screen { EarlierDebrief, RecordScreen }
import ./views/walk_screen { WalkScreen }

// These four go through the notebook's rules, and no handler can save anything another way.
claim never uses Storage.set except [session.make, session.make_call, session.undo, session.move_on]

const undo_command = Command { id: (), label: "Undo", keys: "mod+z" }

view Page() {
  var shows_briefing = false
  var undo_listener = shortcuts.Listener()

  // The walk's keys are heard here, wherever the focus is. An open dialog keeps its keys to itself.
  fn move_by_key(event: KeyEvent) {
    if screens.shown != :own_block or session.called is not none { return }
    if field.step_by_key(event, session.walk.here) is some(next) {
      session.make(:go(next))
    } else if session.can_undo and @undo_listener.press(event, [undo_command]) is not none {
      session.undo()
      field.take_focus()
    }
  }

  <div class="page" on.keydown={move_by_key(event)}>
    <header id="masthead" class="masthead">
      <h1><img src="/kiwifruit.svg" alt=""/>"Orchard Sampling Walk"</h1>
      <button class="ghost" on.click={screens.show(:record)}>
        <Icon name={icons.clipboard_list}/>"Your record"
      </button>
      <button class="ghost" on.click={@shows_briefing = true}>
        <Icon name={icons.info}/>"How it works"
      </button>
    </header>
    <main>
      if session.is_unreadable {
        <p class="alert warning" role="alert" style.margin-bottom="0.75rem">
          "Your saved walk and logbook couldn't be read. Your next move starts afresh from block 1."
        </p>
      }
      if screens.shown is :earlier_debrief(number) and session.kept_walk(number) is some(walk) {
        <EarlierDebrief key={number} walk={walk}/>
      } else if screens.shown != :own_block {
        <RecordScreen/>
      } else if session.called is some(walk) and session.debrief is some(debrief) {
        <DebriefScreen key={walk.block_number} walk={walk} debrief={debrief}/>
      } else {
        <WalkScreen walk={session.walk}/>
      }
    </main>
    if @shows_briefing { <Briefing on.close={@shows_briefing = false}/> }
    <dialog.ConfirmDialog/>
    <toasts.ToastList/>
    <tooltips.Tooltips/>
  </div>
}
