import test_tabs { css, open_tab }
import ../helpers { click_each, open_save, pick }
import ../rules/walks { Plan }

with test_tabs

test "each block is logged once, with its method apart from its call" {
  set_time_limit(120s)
  tab = open_tab("/")
  pick(tab, Plan.three_rows.picks())
  tab.click("Call it unready")
  expect tab.is_visible("A sound sample, and the right call.")
  tab.click("Walk block 2")
  expect tab.texts(css("#time-left, #tray-count")) == ["60 min", "0 of 30 fruit, from 0 vines"]
  pick(tab, Plan.lazy.picks())
  tab.click("Call it ready")
  tab.reload()
  expect tab.texts(css("#call dd"))[1] == "6.46 °Brix"
  expect tab.is_visible("2 blocks walked: 1 sound method, 2 right calls")
  expect tab.texts(css("#logbook td"))
    == ["2", "30", "0", "Ready, right", "This one", "1", "30", "100", "Unready, right", "Open"]
}

test "a question left open in one tab doesn't call the next block" {
  (first, second) = (open_tab("/"), open_tab("/"))
  first.click("Fruit 1")
  first.click("Call it ready")
  click_each(second, ["Call it unready", "Make the call", "Walk the next block", "Fruit 1"])

  if first.is_visible("Make the call") { first.click("Make the call") }
  expect first.is_visible("Is block 2 ready to harvest?")
}

test "a wrong call is logged as wrong" {
  tab = open_tab("/")
  click_each(tab, ["Fruit 5", "Call it ready", "Make the call"])
  expect tab.is_visible("Your sample led you astray.")
  expect tab.is_visible("1 block walked: 0 sound methods, 0 right calls")
  expect tab.texts(css("#logbook td")) == ["1", "1", "14", "Ready, wrong", "This one"]
}

test "a score of exactly 80 is sound in both the debrief and the logbook" {
  set_time_limit(120s)
  tab = open_tab("/")
  pick(tab, Plan.twenty_fruit.picks())
  click_each(tab, ["Call it unready", "Make the call"])
  expect tab.texts(css("#method .big-figure")) == ["80 out of 100, sound"]
  expect tab.texts(css("#logbook .badge.success")) == ["80"]
  expect tab.is_visible("1 block walked: 1 sound method, 1 right call")
}

fn saved_moves(plan: Plan) -> Text {
  var moves = ""
  for fruit in plan.picks() {
    (row, bay) = (fruit / 288, fruit / 24 % 12)
    moves += "\{\"go\":\{\"row\":{row},\"bay\":{bay}}},\{\"pick\":{fruit}},"
  }

  moves
}

// A save at block 2's debrief, from when a full tray with nothing from the foot scored 95.
fn earlier_save() -> Text {
  `{"block_number":2,"moves":[`
    + saved_moves(:no_foot)
    + `{"call":"ready"}],"log":[`
    + `{"block_number":1,"fruit_picked":1,"score":14,"call":"unready","is_right":true},`
    + `{"block_number":2,"fruit_picked":30,"score":95,"call":"ready","is_right":true}]}`
}

test "a walk that was called under an earlier rule opens, and the logbook keeps its scores" {
  set_time_limit(120s)
  tab = open_save(earlier_save())
  expect tab.texts(css("#method .big-figure")) == ["75 out of 100, not yet sound"]
  expect tab.texts(css("#logbook .badge")) == ["95", "14"]
  expect tab.texts(css("#earlier-score"))
    == ["You called this block under an earlier rule, and the logbook keeps its score of 95."]

  click_each(tab, ["Walk block 3", "Fruit 1", "Call it ready", "Make the call"])
  expect tab.texts(css("#logbook .badge")) == ["14", "95", "14"]
  expect tab.count(css("#earlier-score")) == 0
}

test "small tilts that scored 100 under an earlier rule now get 75, and the logbook keeps 100" {
  set_time_limit(120s)
  tab = open_save(
    `{"block_number":1,"moves":[`
      + saved_moves(:small_tilts)
      + `{"call":"ready"}],"log":[`
      + `{"block_number":1,"fruit_picked":30,"score":100,"call":"ready","is_right":false}]}`
  )
  expect tab.texts(css("#method .big-figure")) == ["75 out of 100, not yet sound"]
  expect tab.texts(css("#logbook .badge")) == ["100"]
  expect tab.texts(css("#earlier-score"))
    == ["You called this block under an earlier rule, and the logbook keeps its score of 100."]
}

test "another block's score is never put down to an earlier rule" {
  tab = open_save(
    `{"block_number":2,"moves":[{"pick":0},{"call":"ready"}],"log":[`
      + `{"block_number":1,"fruit_picked":30,"score":95,"call":"unready","is_right":true}]}`
  )
  expect tab.is_visible("Debrief for block 2")
  expect tab.texts(css("#earlier-score")) == []
}
