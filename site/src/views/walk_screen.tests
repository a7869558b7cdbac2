import test_tabs { BrowserTab, css, open_blank_tab, open_tab, wait }
import ../helpers { click_each, debrief_shown, open_save, route, store_save, stored_save }

with test_tabs

// Where she stands, and what the clock shows.
fn standing(tab: BrowserTab) -> Text {
  vine = tab.attribute(css(".vine.here"), "aria-label") else panic("she's not on the map")
  "{vine}: {tab.texts(css("#time-left")).join("")}"
}

test "Undo takes back a slip, with its time and its trail" {
  tab = open_tab("/")
  no_trail = route(tab)
  expect tab.is_disabled("Undo")
  tab.click("Row 8, vine 12")
  expect standing(tab) == "Row 8, vine 12: 51 min 40 s" and route(tab) != no_trail
  tab.click("Undo")
  expect standing(tab) == "Row 1, vine 1: 60 min" and route(tab) == no_trail
  expect tab.is_disabled("Undo")
}

test "the arrow keys walk after an Undo, whether or not it leaves the button disabled" {
  tab = open_tab("/")
  click_each(tab, ["Row 2, vine 1", "Undo"])
  expect tab.is_focused(css("#field"))
  tab.press("right")
  expect standing(tab) == "Row 1, vine 2: 59 min 40 s"
  click_each(tab, ["Row 2, vine 1", "Undo"])
  tab.press("right")
  expect standing(tab) == "Row 1, vine 3: 59 min 20 s"
}

test "each press counts, in a double click or by the keyboard" {
  tab = open_tab("/")
  for _ in 0..5 { tab.press("right") }
  tab.double_click("Undo")
  expect standing(tab) == "Row 1, vine 4: 59 min"
  for _ in 0..2 { tab.press("enter") }
  expect standing(tab) == "Row 1, vine 2: 59 min 40 s"
}

test "a walk with a slip that she undid gets the same debrief as one without" {
  set_time_limit(120s)
  (tab, steady) = (open_tab("/"), open_tab("/", browser: "another"))
  click_each(tab, ["Fruit 1", "Row 3, vine 4"])
  expect standing(tab) == "Row 3, vine 4: 57 min 10 s"
  tab.click("Undo")
  expect standing(tab) == "Row 1, vine 1: 59 min 30 s" and tab.texts(css(".reading")) == ["5.9"]
  click_each(tab, ["Row 2, vine 4", "Fruit 8"])
  expect standing(tab) == "Row 2, vine 4: 56 min 50 s"
  click_each(tab, ["Call it ready", "Make the call"])
  expect tab.is_visible("Your sample averages 6.15")
  expect tab.texts(css("#method .big-figure")) == ["18 out of 100, not yet sound"]

  click_each(steady, ["Fruit 1", "Row 2, vine 4", "Fruit 8", "Call it ready", "Make the call"])
  expect debrief_shown(tab) == debrief_shown(steady)
  click_each(tab, ["Walk block 2", "Your record", "Open block 1's debrief"])
  expect debrief_shown(tab) == debrief_shown(steady)
}

test "a refused move isn't one to take back, and Undo can put off the time to call" {
  set_time_limit(120s)
  tab = open_tab("/")
  for place in 1..=7 { tab.click("Fruit {place}") }
  for vine in ["Row 8, vine 12", "Row 8, vine 12", "Row 8, vine 12", "Row 1, vine 10"] {
    click_each(tab, [vine, "Row 1, vine 1"])
  }

  expect standing(tab) == "Row 1, vine 1: 30 s" and tab.is_visible("Foot · Edge · Time to call")
  tab.click("Row 1, vine 2")
  expect tab.is_visible("There isn't time for that before the courier leaves.")
  tab.click("Undo")
  expect standing(tab) == "Row 1, vine 10: 3 min 30 s"
  expect tab.is_visible("Top · Edge · Tray has room for 23")
}

test "Undo stops at her latest pick" {
  tab = open_tab("/")
  click_each(tab, ["Row 1, vine 2", "Fruit 2"])
  expect tab.is_disabled("Undo")
  click_each(tab, ["Row 1, vine 3", "Undo"])
  tab.press("ctrl+z")
  expect tab.is_disabled("Undo") and tab.is_disabled("Fruit 2")
  expect standing(tab) == "Row 1, vine 2: 59 min 10 s" and tab.texts(css(".reading")) == ["4.9"]
}

test "Undo takes back another tab's move, if that's the latest" {
  (first, second) = (open_tab("/"), open_tab("/"))
  first.click("Row 1, vine 3")
  second.click("Row 2, vine 3")
  expect standing(first) == "Row 2, vine 3: 58 min 40 s"
  first.click("Undo")
  for tab in [first, second] { expect standing(tab) == "Row 1, vine 3: 59 min 20 s" }
}

test "a tab that missed another's move takes back that one" {
  tab = open_tab("/")
  tab.click("Row 1, vine 3")
  save = `{"moves":[{"go":{"row":0,"bay":2}},{"go":{"row":1,"bay":2}}]}`
  store_save(tab, save, is_heard: false)
  tab.click("Undo")
  expect standing(tab) == "Row 1, vine 3: 59 min 20 s"
}

test "a tab that missed another's pick, call or Undo takes nothing back, and says so" {
  set_time_limit(120s)
  tab = open_tab("/")
  click_each(tab, ["Fruit 1", "Row 1, vine 2"])
  moves = each(
    `{"pick":0},{"go":{"row":0,"bay":1}},{"pick":24}`,
    `{"pick":0},{"go":{"row":0,"bay":1}},{"call":"ready"}`,
    `{"pick":0}`,
  )
  save = `{"block_number":1,"moves":[` + moves + `],"log":[],"earlier":[]}`
  store_save(tab, save, is_heard: false)
  tab.click("Undo")
  expect stored_save(tab) == save
  expect tab.is_visible("Your walk changed in another tab, so there's nothing to take back.")
}

test "a walk that was saved before there was an Undo can be undone" {
  tab = open_save(
    `{"block_number":1,"moves":[{"go":{"row":1,"bay":0}},{"go":{"row":1,"bay":4}},`
      + `{"go":{"row":3,"bay":4}}],"log":[],"earlier":[]}`
  )
  click_each(tab, ["Undo", "Undo", "Undo"])
  expect standing(tab) == "Row 1, vine 1: 60 min" and tab.is_disabled("Undo")
}

test "Undo is by the map at any width, covers no vine, and doesn't scroll the page" {
  set_time_limit(120s)
  tab = open_blank_tab()
  tab.add_touch_screen()
  width = each(320, 375, 770, 1280)
  tab.resize(width, 500)
  tab.visit("/")
  tab.tap("Row 4, vine 6")
  tab.focus("Undo")
  (button, map) = (tab.bounding_box("Undo"), tab.bounding_box(css("svg[aria-label='The block']")))
  expect map.y < button.y < map.y + map.height + 12.0 and button.x < map.x + map.width
  expect not tab.bounding_boxes(css(".vine")).any(vine => vine.overlaps(button))
  expect not tab.overflows_horizontally(css("html"))

  // If the page jumped, one tap too many could land on a fruit.
  heading = tab.bounding_box(css("h2"))
  tab.tap("Undo")
  wait(1s)
  expect standing(tab) == "Row 1, vine 1: 60 min" and tab.bounding_box(css("h2")) == heading
  expect tab.bounding_box("Undo") == button
}

test "an Undo outlasts a reload, and Ctrl+Z or Cmd+Z takes back the move before" {
  tab = open_tab("/")
  click_each(tab, ["Row 2, vine 1", "Row 2, vine 5", "Row 4, vine 5"])
  expect standing(tab) == "Row 4, vine 5: 56 min 40 s"
  tab.click("Undo")
  expect standing(tab) == "Row 2, vine 5: 58 min"
  tab.reload()
  expect standing(tab) == "Row 2, vine 5: 58 min"
  tab.press(each("ctrl+z", "meta+z"))
  expect standing(tab) == "Row 2, vine 1: 59 min 20 s"
  tab.press("right")
  expect standing(tab) == "Row 2, vine 2: 59 min"
}

test "Z alone and the keys for redo do nothing" {
  tab = open_tab("/")
  click_each(tab, ["Row 1, vine 2", "Row 1, vine 3", "Undo"])
  for key in ["z", "ctrl+shift+z", "ctrl+y"] { tab.press(key) }
  expect standing(tab) == "Row 1, vine 2: 59 min 40 s"
}

test "Undo keeps to this block, and Ctrl+Z to the walk's screen" {
  set_time_limit(120s)
  tab = open_tab("/")
  click_each(tab, ["Fruit 1", "Call it ready", "Make the call"])
  tab.press("ctrl+z")
  tab.click("Walk block 2")
  expect tab.is_disabled("Undo")
  tab.press("ctrl+z")
  tab.click("Row 1, vine 2")
  for target in ["Your record", "Open block 1's debrief"] {
    tab.click(target)
    tab.press("ctrl+z")
  }

  click_each(tab, ["Back to block 2", "How it works"])
  tab.press("ctrl+z")
  tab.click("Back to the orchard")
  expect standing(tab) == "Row 1, vine 2: 59 min 40 s"

  // The focus has gone back to "How it works", which is outside the orchard.
  tab.press("ctrl+z")
  expect standing(tab) == "Row 1, vine 1: 60 min" and tab.is_visible("Is block 2 ready to harvest?")
  tab.press("up")
  expect standing(tab) == "Row 2, vine 1: 59 min 20 s"
  tab.click("Your record")
  expect tab.texts(css("#logbook td")) == ["1", "1", "14", "Ready, wrong", "Open"]
}

test "Ctrl+Z does nothing in either dialog, even after a click on its words or a Tab out of it" {
  set_time_limit(120s)
  tab = open_tab("/")
  click_each(tab, ["Fruit 1", "Row 1, vine 2", each("How it works", "Call it ready")])
  if each(false, true) { tab.click(css("dialog h2")) }
  for _ in 0..4 {
    tab.press("ctrl+z")
    tab.press("tab")
  }

  tab.press("escape")
  expect standing(tab) == "Row 1, vine 2: 59 min 10 s"
  tab.press("ctrl+z")
  expect standing(tab) == "Row 1, vine 1: 59 min 30 s"
}

test "Ctrl+Z works when nothing has the focus" {
  tab = open_tab("/")
  tab.click("Row 1, vine 2")
  tab.click(css("h2"))
  tab.press("ctrl+z")
  expect standing(tab) == "Row 1, vine 1: 60 min"
}

test "the arrow keys walk after the briefing, after \"Keep picking\" and after a click on her tray" {
  set_time_limit(120s)
  tab = open_tab("/")
  tab.click("How it works")
  tab.press("right")
  tab.click("Back to the orchard")
  expect standing(tab) == "Row 1, vine 1: 60 min"
  tab.press("right")
  expect standing(tab) == "Row 1, vine 2: 59 min 40 s"
  click_each(tab, ["Fruit 1", "Call it ready", "Keep picking"])
  tab.press("right")
  expect standing(tab) == "Row 1, vine 3: 58 min 50 s"
  tab.click(css("p", text: "Latest fruit"))
  tab.press("right")
  expect standing(tab) == "Row 1, vine 4: 58 min 30 s"
  tab.click("How it works")
  for key in ["escape", "right"] { tab.press(key) }
  expect standing(tab) == "Row 1, vine 5: 58 min 10 s"
}

// Each of these ends back on the walk, with the focus left somewhere else.
type Detour =
  | read_briefing
  | think_of_calling
  | read_record
  | click_words
  | click_fruit
  | undo_slip
  | tab_on
  | tab_back

// The keys mustn't change her save while something else is showing.
fn expect_no_walking(tab: BrowserTab) {
  save = stored_save(tab)
  for key in ["right", "up", "tab", "tab", "right", "up"] { tab.press(key) }
  expect stored_save(tab) == save
}

fn take_detour(tab: BrowserTab, detour: Detour, by_escape: Bool) {
  match detour {
    :read_briefing | :think_of_calling => {
      is_briefing = detour == :read_briefing
      tab.click(if is_briefing { "How it works" } else { "Call it ready" })
      expect_no_walking(tab)
      tab.click(css("dialog h2"))
      expect_no_walking(tab)
      if by_escape {
        tab.press("escape")
      } else {
        tab.click(if is_briefing { "Back to the orchard" } else { "Keep picking" })
      }
    }
    :read_record => {
      tab.click("Your record")
      expect_no_walking(tab)
      tab.click("Back to block 1")
    }
    :click_words => tab.click(css("#tray-count"))
    :click_fruit => if tab.is_enabled("Fruit 1") { tab.click("Fruit 1") }
    :undo_slip => click_each(tab, ["Row 8, vine 12", "Undo"])
    :tab_on => tab.press("tab")
    :tab_back => tab.press("shift+tab")
  }
}

test "wherever the focus is, an arrow walks one step on the walk, and none elsewhere" {
  set_time_limit(120s)
  tab = open_tab("/")
  click_each(tab, ["Row 4, vine 6", "Fruit 1"])
  detour = each(Detour.all)
  by_escape = detour is :read_briefing | :think_of_calling and each(false, true)
  for (key, vine) in [
    ("right", "Row 4, vine 7"), ("up", "Row 5, vine 7"), ("left", "Row 5, vine 6"),
    ("down", "Row 4, vine 6"),
  ] {
    take_detour(tab, detour, by_escape)
    tab.press(key)
    expect standing(tab).starts_with("{vine}:")
  }
}

test "in a debrief, an arrow walks nobody, and draws no complaint" {
  set_time_limit(120s)
  tab = open_tab("/")
  click_each(tab, ["Fruit 1", "Call it ready", "Make the call"])
  if each(false, true) {
    click_each(tab, ["Walk block 2", "Your record", "Open block 1's debrief"])
  }

  expect_no_walking(tab)
  tab.focus(css("#field"))
  expect_no_walking(tab)
  expect tab.count(css(".toast")) == 0
}

test "the clock's bar is late from ten minutes on, and Undo gives its usual color back" {
  set_time_limit(120s)
  tab = open_tab("/")
  for vine in ["Row 1, vine 1", "Row 1, vine 1", "Row 1, vine 2"] {
    click_each(tab, ["Row 8, vine 12", vine])
  }

  expect standing(tab) == "Row 1, vine 2: 10 min 20 s" and tab.count(css(".late .track")) == 0
  tab.press("left")
  expect standing(tab) == "Row 1, vine 1: 10 min" and tab.count(css(".late .track")) == 1
  tab.click("Undo")
  expect standing(tab) == "Row 1, vine 2: 10 min 20 s" and tab.count(css(".late .track")) == 0
}

test "the arrow keys walk, and stop at the side of the block" {
  tab = open_tab("/")
  for key in ["left", "down", "right", "right", "up"] { tab.press(key) }
  expect tab.attribute(css(".vine.here"), "aria-label") == "Row 2, vine 3"
  expect tab.texts(css("#time-left")) == ["58 min 40 s"]
}

test "the keyboard can pick, and then walk on" {
  tab = open_tab("/")
  tab.press_in("Fruit 1", "enter")
  tab.press_in("Fruit 2", "space")
  expect tab.texts(css(".picked-count")) == ["2"]
  for key in ["right", "right", "right", "up"] { tab.press(key) }
  expect tab.is_visible("Under row 2, vine 4")
    and tab.is_visible("Mid-slope · One vine in · Tray has room for 28")
}
