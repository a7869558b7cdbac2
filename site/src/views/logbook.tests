import test_tabs { css, open_tab }
import ../trainees { pick_lazily, pick_three_rows }

with test_tabs

test "each block is logged once, with its method apart from its call" {
  set_time_limit(120s)
  tab = open_tab("/")
  pick_three_rows(tab, 8)
  tab.click("Call it unready")
  expect tab.is_visible("A sound sample, and the right call.")
  tab.click("Walk block 2")
  expect tab.texts(css("#time-left, #tray-count")) == ["60 min", "0 of 30 fruit, from 0 vines"]
  pick_lazily(tab)
  tab.click("Call it ready")
  tab.reload()
  expect tab.texts(css("#call dd"))[1] == "6.46 °Brix"
  expect tab.is_visible("2 blocks walked: 1 sound method, 2 right calls")
  expect tab.texts(css("#logbook td"))
    == ["2", "30", "0", "Ready, right", "1", "30", "100", "Unready, right"]
}

test "a question left open in one tab doesn't call the next block" {
  (first, second) = (open_tab("/"), open_tab("/"))
  first.click("Fruit 1")
  first.click("Call it ready")
  for target in ["Call it unready", "Make the call", "Walk the next block", "Fruit 1"] {
    second.click(target)
  }

  if first.is_visible("Make the call") { first.click("Make the call") }
  expect first.is_visible("Is block 2 ready to harvest?")
}

test "a wrong call is logged as wrong" {
  tab = open_tab("/")
  for target in ["Fruit 5", "Call it ready", "Make the call"] { tab.click(target) }
  expect tab.is_visible("Your sample led you astray.")
  expect tab.is_visible("1 block walked: 0 sound methods, 0 right calls")
  expect tab.texts(css("#logbook td")) == ["1", "1", "14", "Ready, wrong"]
}
