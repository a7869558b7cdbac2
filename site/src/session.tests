// These are the mishaps that a walk has to survive.
import test_tabs { css, open_tab, role }
import ./helpers { click_each, open_save, store_save, stored_save }

with test_tabs

test "a walk can be finished when the browser can't save it" {
  tab = open_tab("/")
  tab.set_storage_full(true)
  click_each(tab, ["Fruit 1", "Fruit 2", "Call it unready", "Make the call"])
  expect tab.texts(css("#call dd"))[0] == "5.60 °Brix"
}

test "a save that can't be read gives a fresh start" {
  tab = open_tab("/")
  tab.click("Fruit 1")
  expect stored_save(tab) is not none
  store_save(tab, `{"moves":[{"pick":99999}]}`)
  tab.reload()
  tab.click("Fruit 2")
  expect tab.texts(css(".reading")) == ["5.3"]
}

test "she's told when her logbook is missing because the save can't be read" {
  tab = open_save(
    `{"block_number":2,"moves":[{"pick":2304}],"log":[`
      + `{"block_number":1,"fruit_picked":30,"score":95,"call":"unready","is_right":true}]}`
  )
  expect tab.texts(role(:alert))
    == ["Your saved walk and logbook couldn't be read. Your next move starts afresh from block 1."]

  tab.click("Fruit 1")
  expect tab.texts(role(:alert)) == []
}

test "whichever number in a save is cut off or garbled, she's told, until it's mended" {
  set_time_limit(120s)
  tab = open_tab("/")
  click_each(tab, ["Fruit 1", "Call it ready", "Make the call", "Walk block 2", "Row 1, vine 2"])

  save = stored_save(tab) else panic("nothing was saved")
  for at, byte in save.bytes {
    if not byte.is_digit() { continue }
    for damaged in [Text(save[..at]), save[..at] + "x" + save[at + 1..]] {
      store_save(tab, damaged)
      expect tab.count(role(:alert)) == 1
      store_save(tab, save)
      expect tab.count(role(:alert)) == 0 and tab.is_visible("Is block 2 ready to harvest?")
    }
  }
}

test "a refusal that's repeated is explained once" {
  tab = open_tab("/")
  for _ in 0..7 {
    tab.click("Row 8, vine 12")
    tab.click("Row 1, vine 1")
  }

  expect tab.count(css(".toast")) == 1
}

test "a double click on the next block's button doesn't spend that block's time" {
  set_time_limit(120s)
  tab = open_tab("/")
  tab.resize(390, each(400, 660))
  click_each(tab, ["Fruit 1", "Call it unready", "Make the call"])
  expect tab.bounding_box(css("h2")).y > 0.0
  tab.double_click("Walk the next block")
  expect tab.is_visible("Is block 2 ready to harvest?")
  expect tab.texts(css("#time-left, #tray-count")) == ["60 min", "0 of 30 fruit, from 0 vines"]
}

test "random clicks and reloads break nothing, on the walk or in the debrief" {
  set_time_limit(120s)
  tab = open_tab("/")
  if each(false, true) {
    click_each(tab, ["Fruit 1", "Call it unready", "Make the call"])
  }

  tab.run_random_steps(40)
}

test "two tabs share one tray" {
  (first, second) = (open_tab("/"), open_tab("/"))
  first.click("Fruit 1")
  second.click("Fruit 2")
  first.click("Fruit 3")
  expect second.is_disabled("Fruit 1") and first.is_disabled("Fruit 2")
  expect second.texts(css(".reading")) == ["5.9", "5.3", "5.8"]
}
