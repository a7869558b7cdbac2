import icons { Icon }
import ../rules/walk { Walk, time_allowed, tray_size }
import ../session
import ./bench { Bench }
import ./block_map { BlockMap }
import ./briefing { Mission }
import ./call_buttons { CallButtons }
import ./field { Caption, Field, Picture }
import ./picking { Picking }
import ./words

const longest_caption = Caption {
  title: words.longest_vine_title,
  hint: "{words.longest_whereabouts} · {next_job(Walk())}",
}

pub view WalkScreen(walk: Walk) {
  <header>
    <div>
      <h2 tabindex="-1" autofocus>"Is block {session.block_number} ready to harvest?"</h2>
      <Mission/>
    </div>
    <Courier time_left={walk.time_left}/>
  </header>
  <Field vine={walk.here} on.visit={session.make(:go(value))}>
    <Picture title="The block" hint="Choose a vine to walk to, or use the arrow keys">
      <BlockMap walk={walk} on.visit={session.make(:go(value))}/>
    </Picture>
    <Picture
      title="Under {walk.here.name().lower_ascii()}"
      hint="{words.whereabouts(walk.here)} · {next_job(walk)}"
      longest={longest_caption}
    >
      <Picking
        walk={walk}
        readings={session.readings}
        canopy={session.crop.canopy}
        on.pick={session.make(:pick(value))}
      />
    </Picture>
    view tool() { <UndoButton/> }
  </Field>
  <Bench picks={walk.picks} readings={session.readings}><CallButtons walk={walk}/></Bench>
}

view UndoButton() {
  fn undo() {
    session.undo()

    // A disabled button can't keep the focus, so it goes to the pictures and isn't lost.
    if not session.can_undo { field.take_focus() }
  }

  <button disabled={not session.can_undo} on.click={undo()}>
    <Icon name={icons.undo_2}/>"Undo"
  </button>
}

// This is said beside the vine, since the tray is out of sight in a short window.
fn next_job(walk: Walk) -> Text {
  if walk.can_pick_more() {
    "Tray has room for {tray_size - walk.picks.size}"
  } else {
    "Time to call"
  }
}

view Courier(time_left: Int) {
  <div class="courier" class.late={time_left <= 600}>
    <p>"The courier leaves in " <strong id="time-left">{words.duration(time_left)}</strong></p>
    <div class="track"><div style.width="{100.0 * F64(time_left) / F64(time_allowed)}%"></div></div>
  </div>
}
