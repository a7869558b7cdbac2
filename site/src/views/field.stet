// The frame round the block's pictures. While the focus is in it, the arrow keys change vines.
import widgets/shortcuts { Command }
import ../rules/block { Direction, Vine }

const steps = [
  Command { id: Direction.uphill, label: "Up the hill", keys: "right" },
  Command { id: Direction.downhill, label: "Down the hill", keys: "left" },
  Command { id: Direction.next_row, label: "Next row", keys: "up" },
  Command { id: Direction.previous_row, label: "Previous row", keys: "down" },
]

pub view Field(vine: Vine, on.visit: Vine, children: view(), takes_focus: Bool = false) {
  var listener = shortcuts.Listener()

  fn step(event: KeyEvent) {
    direction = @listener.press(event, steps) else return

    // The focus shouldn't stay behind on a vine or a fruit that was clicked.
    Window.focus("field")
    if vine.neighbor(direction) is some(next) { on.visit(next) }
  }

  <div
    id="field"
    role="group"
    aria-label="The orchard. The arrow keys move from vine to vine."
    tabindex="0"
    autofocus={takes_focus}
    on.keydown={step(event)}
  >
    children()
  </div>
}

pub view Picture(title: Str, hint: Str, children: view()) {
  <figure>
    <figcaption><strong aria-live="polite">{title}</strong><span>{hint}</span></figcaption>
    children()
  </figure>
}
