// The frame round the block's pictures. While the focus is in it, the arrow keys change vines.
import browser
import icons { Icon }
import widgets/shortcuts { Command }
import ../rules/block { Direction, Vine }

pub const steps = [
  Command { id: Direction.downhill, label: "Down the hill", keys: "left" },
  Command { id: Direction.next_row, label: "Next row", keys: "up" },
  Command { id: Direction.previous_row, label: "Previous row", keys: "down" },
  Command { id: Direction.uphill, label: "Up the hill", keys: "right" },
]

// Window.focus would scroll the page, whenever the pictures aren't all in sight.
pub fn take_focus() {
  if document.get_element_by_id("field") is some(field) { field.focus(prevent_scroll: true) }
}

// The `tool` is a button that's kept by the map.
pub view Field(vine: Vine, on.visit: Vine, children: view(), tool: view() = view() {}) {
  var listener = shortcuts.Listener()

  fn step(event: KeyEvent) {
    direction = @listener.press(event, steps) else return

    // On the walk, the page would take a second step.
    event.stop_propagation()

    // The focus shouldn't stay behind on a vine or a fruit that was clicked.
    take_focus()
    if vine.neighbor(direction) is some(next) { on.visit(next) }
  }

  <div
    id="field"
    role="group"
    aria-label="The orchard. The arrow keys move from vine to vine."
    tabindex="0"
    on.keydown={step(event)}
  >
    children()
    <div class="controls">
      <StepButtons vine={vine} on.visit={on.visit(value)}/>
      tool()
    </div>
  </div>
}

// These show only on a phone, where the vines are small to tap.
view StepButtons(vine: Vine, on.visit: Vine) {
  <div class="steps">
    for step in steps key step.id {
      next = vine.neighbor(step.id)
      <button aria-label={step.label} disabled={next is none} on.click={on.visit(next else return)}>
        match step.id {
          :downhill => <Icon name={icons.arrow_left}/>
          :next_row => <Icon name={icons.arrow_up}/>
          :previous_row => <Icon name={icons.arrow_down}/>
          :uphill => <Icon name={icons.arrow_right}/>
        }
      </button>
    }
  </div>
}

pub data Caption { title: Text, hint: Text }

// A caption always takes the room of the `longest` that it can be. If it wrapped only for some
// vines, the pictures would jump under her finger.
pub view Picture(title: Str, hint: Str, children: view(), longest: Caption? = none) {
  <figure>
    <figcaption>
      <div><strong aria-live="polite">{title}</strong><span>{hint}</span></div>
      <div class="room">
        <strong data-text={longest?.title}></strong><span data-text={longest?.hint}></span>
      </div>
    </figcaption>
    children()
  </figure>
}
