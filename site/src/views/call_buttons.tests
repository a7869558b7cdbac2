import test_tabs { css, open_tab }
import ../helpers { click_each, pick, store_save, stored_save }
import ../rules/walks { Plan }

with test_tabs

const tray_changed =
  "Your tray changed in another tab, so no call was made. Check it, and call again."

test "no call is made if another tab picks while the question is open, and she can call again" {
  (first, second) = (open_tab("/"), open_tab("/"))
  click_each(first, ["Fruit 1", "Call it ready"])
  second.click("Fruit 2")
  expect first.is_visible("Call it ready on 1 of 30 fruit?")
  first.click("Make the call")
  expect first.is_visible("Is block 1 ready to harvest?") and first.is_visible(tray_changed)
  expect stored_save(first)
    == `{"block_number":1,"moves":[{"pick":0},{"pick":1}],"log":[],"earlier":[]}`

  first.click("Call it ready")
  expect first.is_visible("Call it ready on 2 of 30 fruit?")
  first.click("Make the call")
  expect first.texts(css("#logbook td"))[..2] == ["1", "2"]
}

test "the call is made if another tab only walks while the question is open" {
  (first, second) = (open_tab("/"), open_tab("/"))
  click_each(first, ["Fruit 1", "Call it ready"])
  second.click("Row 1, vine 2")
  first.click("Make the call")
  expect first.texts(css("#logbook td")) == ["1", "1", "14", "Ready, wrong", "This one"]
  expect first.count(css(".toast")) == 0
}

test "no call is made on any other tray, whether or not this tab has heard of it" {
  set_time_limit(120s)
  tab = open_tab("/")
  click_each(tab, ["Fruit 1", "Call it ready"])
  save = each(
    `{"block_number":1,"moves":[{"pick":0},{"pick":1}],"log":[]}`,
    `{"block_number":1,"moves":[{"pick":1}],"log":[]}`,
    `{"block_number":2,"moves":[{"pick":0}],"log":[]}`,
    `{"block_number":2,"moves":[],"log":[]}`,
  )
  store_save(tab, save, is_heard: each(true, false))
  tab.click("Make the call")
  expect stored_save(tab) == save
  expect tab.is_visible(tray_changed)
}

test "a full tray's call, which asks no question, isn't made on a later block's tray" {
  set_time_limit(120s)
  tab = open_tab("/")
  pick(tab, Plan.lazy.picks())
  store_save(tab, `{"block_number":2,"moves":[{"pick":0}]}`, is_heard: false)
  tab.click("Call it ready")
  expect tab.is_visible("Is block 2 ready to harvest?") and tab.is_visible(tray_changed)
}

test "a call needs a sample, and an early one can be thought better of" {
  tab = open_tab("/")
  expect tab.is_disabled("Call it ready") and tab.is_disabled("Call it unready")
  tab.click("Fruit 1")
  tab.click("Call it ready")
  tab.click("Keep picking")
  tab.click("Fruit 2")
  tab.click("Call it unready")
  expect tab.is_visible("Call it unready on 2 of 30 fruit?")
  tab.click("Make the call")
  tab.reload()
  expect tab.texts(css("#method dd")) == ["nothing off", "−56", "−28"]
}

test "when time runs out she's told, and can still call" {
  tab = open_tab("/")
  for _ in 0..4 {
    tab.click("Row 8, vine 12")
    tab.click("Row 1, vine 1")
  }

  expect tab.is_visible("There isn't time for that before the courier leaves.")
  for place in 1..=4 { tab.click("Fruit {place}") }
  expect tab.texts(css("#time-left, #prompt")) == ["10 s", "The courier is here"]
  tab.click("Call it ready")
  expect tab.is_visible("Debrief for block 1") and tab.is_visible("3 of 30 fruit")
}

test "she's told to call when the only fruit that there's time for is already in her tray" {
  set_time_limit(120s)
  tab = open_tab("/")
  for place in 1..=8 { tab.click("Fruit {place}") }
  for vine in ["Row 8, vine 12", "Row 8, vine 12", "Row 8, vine 12", "Row 1, vine 7"] {
    tab.click(vine)
    tab.click("Row 1, vine 1")
  }

  // That leaves time for a low fruit, but not for the walk to a vine that still has one.
  tab.click("Fruit 9")
  expect tab.texts(css("#time-left, #prompt")) == ["30 s", "The courier is here"]
  expect tab.is_visible("Foot · Edge · Time to call")
  tab.click("Call it ready")
  expect tab.is_visible("Debrief for block 1")
}
