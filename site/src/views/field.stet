// The frame round the block's pictures, and the arrow keys that go from vine to vine in them.
//
// Each screen passes its keys to `step_by_key` from just one handler. On the walk that's the
// page's, so the arrows work wherever the focus is. In a debrief it's the frame's, so that outside
// the pictures they're left to scroll the page or read the chart.
import browser
import icons { Icon }
import widgets/shortcuts { Command }
import ../rules/block { Direction, Vine }

const steps = [
  Command { id: Direction.downhill, label: "Down the hill", keys: "left" },
  Command { id: Direction.next_row, label: "Next row", keys: "up" },
  Command { id: Direction.previous_row, label: "Previous row", keys: "down" },
  Command { id: Direction.uphill, label: "Up the hill", keys: "right" },
]

var listener = shortcuts.Listener()

// Returns the vine that the key leads to. It's none if that's no arrow, or would leave the block.
pub fn step_by_key(event: KeyEvent, from: Vine) -> Vine? {
  direction = try @listener.press(event, steps)

  // The focus shouldn't stay behind on a vine, a fruit or a button that was clicked.
  take_focus()
  from.neighbor(direction)
}

// Window.focus would scroll the page, whenever the pictures aren't all in sight.
pub fn take_focus() {
  if document.get_element_by_id("field") is some(field) { field.focus(prevent_scroll: true) }
}

// The `tool` is a button that's kept by the map.
pub view Field(vine: Vine, on.visit: Vine, children: view(), tool: view() = view() {}, ...div) {
  <div
    id="field"
    role="group"
    aria-label="The orchard. The arrow keys move from vine to vine."
    tabindex="0"
    ...
  >
    children()
    <div class="controls">
      <StepButtons vine={vine} on.visit={on.visit(value)}/>
      tool()
    </div>
  </div>
}

// These show only on a phone, where the vines are small to tap.
view StepButtons(vine: Vine, on.visit: Vine) {
  <div class="steps">
    for step in steps key step.id {
      next = vine.neighbor(step.id)
      <button aria-label={step.label} disabled={next is none} on.click={on.visit(next else return)}>
        match step.id {
          :downhill => <Icon name={icons.arrow_left}/>
          :next_row => <Icon name={icons.arrow_up}/>
          :previous_row => <Icon name={icons.arrow_down}/>
          :uphill => <Icon name={icons.arrow_right}/>
        }
      </button>
    }
  </div>
}

pub data Caption { title: Text, hint: Text }

// A caption always takes the room of the `longest` that it can be. If it wrapped only for some
// vines, the pictures would jump under her finger.
pub view Picture(title: Str, hint: Str, children: view(), longest: Caption? = none) {
  <figure>
    <figcaption>
      <div><strong aria-live="polite">{title}</strong><span>{hint}</span></div>
      <div class="room">
        <strong data-text={longest?.title}></strong><span data-text={longest?.hint}></span>
      </div>
    </figcaption>
    children()
  </figure>
}
