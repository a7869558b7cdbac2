// The page's state. All of it is derived from the saved notebook.
import storage
import widgets/toasts
import ./rules/crop { Crop }
import ./rules/kept { Kept }
import ./rules/moves { replay }
import ./rules/notebook { Notebook, Tray }
import ./rules/record { Record }
import ./rules/walk { Call, Move, Refusal }

live saved = storage.slot("notebook", Notebook {})

pub live is_unreadable = @saved.is_unreadable
pub live block_number = @saved.value.block_number
pub live crop = Crop.grow(@block_number)
pub live walk = replay(@saved.value.moves)
pub live can_undo = @saved.value.can_undo()
pub live readings = @crop.readings_of(@walk.picks)
pub live debrief = @saved.value.debrief()
pub live log = @saved.value.log
pub live called = @saved.value.called()
live kept = @saved.value.kept()
pub live record = Record(@kept)

tested claim @readings == @saved.value.readings()

pub fn kept_walk(number: Int) -> Kept? { @kept.last_where(walk => walk.block_number == number) }

pub fn move_on() { @saved.change(it => it.move_on()) }

pub fn make(move: Move) {
  // A call has to say which tray it's meant for, so it goes through make_call.
  proved require move is not :call(_)

  if @saved.change(it => it.make(move)) is some(refusal) { explain(refusal) }
}

pub fn make_call(call: Call, seen: Tray) {
  refusal = @saved.change(it => it.make_call(call, seen)) else return
  match refusal {
    :tray_changed =>
      warn("Your tray changed in another tab, so no call was made. Check it, and call again.")
    :by_walk(reason) => explain(reason)
  }
}

// The button is disabled unless she can, so this fails only if the tab has missed another's save.
pub fn undo() {
  if not @saved.change(it => it.undo()) {
    warn("Your walk changed in another tab, so there's nothing to take back.")
  }
}

fn explain(refusal: Refusal) {
  if explanation(refusal) is some(text) { warn(text) }
}

const warning_time = 4s

// Someone who's refused often tries again, and doesn't need a pile of the same toast.
action warn(text: Text) {
  skip if running for text

  toasts.show(text, kind: :warning, duration: warning_time)
  await sleep(warning_time)
}

table explanation(refusal: Refusal) -> Str? {
  :already_there  => none
  :already_called => "You've already made your call on this block."
  :already_picked => "That fruit is already in your tray."
  :out_of_reach   => "Walk to that vine first."
  :tray_full      => "Your tray is full. Make your call."
  :tray_empty     => "Test at least one fruit before you call."
  :no_time        => "There isn't time for that before the courier leaves."
}
