import widgets/dialog
import ../rules/notebook { Tray }
import ../rules/walk { Call, Walk, tray_size }
import ../session

pub view CallButtons(walk: Walk) {
  action call(choice: Call) {
    skip if running

    // Another tab may change the tray while the question is open.
    seen = Tray { block_number: session.block_number, picks: walk.picks }
    if walk.can_pick_more() {
      is_sure = await dialog.confirm(
        "Call it {choice.name} on {seen.picks.size} of {tray_size} fruit?",
        detail: "There's still time to pick more, and a call is final.",
        accept: "Make the call",
        decline: "Keep picking",
      )
      if not is_sure { return }
    }

    session.make_call(choice, seen)
  }

  <div class="stack" style.gap="0.5rem">
    <strong id="prompt" role="status">{prompt(walk)}</strong>
    <div class="row">
      for choice in Call.all {
        <button
          class.primary={not walk.can_pick_more()}
          disabled={walk.picks.is_empty()}
          on.click={call(choice)}
        >
          "Call it {choice.name}"
        </button>
      }
    </div>
  </div>
}

fn prompt(walk: Walk) -> Text {
  if walk.picks.is_empty() { return "Pick a fruit to test it" }
  if walk.picks.size == tray_size { return "Your tray is full" }
  if walk.can_pick_more() { "When you've seen enough" } else { "The courier is here" }
}
