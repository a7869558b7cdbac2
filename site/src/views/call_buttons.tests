import test_tabs { css, open_tab }
import ../helpers { click_each, pick, store_save, stored_save }
import ../rules/walks { Plan }

with test_tabs

const tray_changed =
  "Your tray changed in another tab, so no call was made. Check it, and call again."

test "no call is made if another tab picks while the question is open, and she can call again" {
  (first, second) = (open_tab("/"), open_tab("/"))
  click_each(first, ["Fruit 1", "Call it ready"])
  second.click("Fruit 2")
  expect first.is_visible("Call it ready on 1 of 30 fruit?")
  first.click("Make the call")
  expect first.is_visible("Is block 1 ready to harvest?") and first.is_visible(tray_changed)
  expect stored_save(first)
    == `{"block_number":1,"moves":[{"pick":0},{"pick":1}],"log":[],"earlier":[]}`

  first.click("Call it ready")
  expect first.is_visible("Call it ready on 2 of 30 fruit?")
  first.click("Make the call")
  expect first.texts(css("#logbook td"))[..2] == ["1", "2"]
}

test "the call is made if another tab only walks while the question is open" {
  (first, second) = (open_tab("/"), open_tab("/"))
  click_each(first, ["Fruit 1", "Call it ready"])
  second.click("Row 1, vine 2")
  first.click("Make the call")
  expect first.texts(css("#logbook td")) == ["1", "1", "14", "Ready, wrong", "This one"]
  expect first.count(css(".toast")) == 0
}

test "no call is made on any other tray, whether or not this tab has heard of it" {
  set_time_limit(120s)
  tab = open_tab("/")
  click_each(tab, ["Fruit 1", "Call it ready"])
  save = each(
    `{"block_number":1,"moves":[{"pick":0},{"pick":1}],"log":[]}`,
    `{"block_number":1,"moves":[{"pick":1}],"log":[]}`,
    `{"block_number":2,"moves":[{"pick":0}],"log":[]}`,
    `{"block_number":2,"moves":[],"log":[]}`,
  )
  store_save(tab, save, is_heard: each(true, false))
  tab.click("Make the call")
  expect stored_save(tab) == save
  expect tab.is_visible(tray_changed)
}

test "a full tray's call, which asks no question, isn't made on a later block's tray" {
  set_time_limit(120s)
  tab = open_tab("/")
  pick(tab, Plan.lazy.picks())
  store_save(tab, `{"block_number":2,"moves":[{"pick":0}]}`, is_heard: false)
  tab.click("Call it ready")
  expect tab.is_visible("Is block 2 ready to harvest?") and tab.is_visible(tray_changed)
}
