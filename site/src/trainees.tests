// Walks that several page tests start from, and what they look for.
import json
import test_tabs { BrowserTab, open_tab }
import ./rules/block
import ./rules/notebook { Notebook }
import ./rules/walks { Plan }

pub fn open_save(notebook: Notebook) -> BrowserTab {
  tab = open_tab("/")
  tab.store(:local, "notebook", json.encode(notebook))
  tab.reload()
  tab
}

// She takes the six lowest fruit from each of the five vines nearest the gate.
pub fn pick_lazily(tab: BrowserTab) {
  for vine in 1..=5 {
    tab.click("Row 1, vine {vine}")
    for place in 1..=6 { tab.click("Fruit {place}") }
  }
}

// She goes up row 2, down row 4 and up a third, taking one fruit at each stop. That's fair if the
// third is row 8. Row 7 looks just as fair, but like row 2 it's one vine in from the edge.
pub fn pick_three_rows(tab: BrowserTab, third_row: Int) {
  pick_along(tab, [
    (2, [1, 2, 3, 4, 6, 7, 8, 10, 11, 12]),
    (4, [12, 11, 9, 8, 7, 6, 5, 3, 2, 1]),
    (third_row, [1, 2, 4, 5, 6, 7, 9, 10, 11, 12]),
  ])
}

// She fills her tray from thirty vines, and it's well spread, except that none is at the foot.
pub fn pick_above_the_foot(tab: BrowserTab) {
  pick_29_above_the_foot(tab)
  for target in ["Row 5, vine 4", "Fruit 19"] { tab.click(target) }
}

pub fn pick_29_above_the_foot(tab: BrowserTab) {
  pick_along(tab, [
    (1, [4, 5, 6, 7, 8, 9, 10, 11, 12]),
    (2, [11, 10, 9, 8, 7, 6, 5, 4]),
    (4, [4, 5, 6, 7, 8, 9, 10]),
    (5, [10, 8, 7, 6, 5]),
  ])
}

// She picks fairly, and stops ten short of a full tray.
pub fn pick_twenty(tab: BrowserTab) {
  pick_along(tab, [
    (2, [1, 3, 5, 7, 9, 11]),
    (4, [12, 11, 10, 9, 7, 6, 5, 4, 3, 2]),
    (8, [2, 5, 8, 10]),
  ])
}

// She favors the top and the edge, though neither by enough to be a habit on its own.
pub fn pick_with_small_tilts(tab: BrowserTab) { pick_along(tab, Plan.c.legs()) }

pub fn pick_by_plan(tab: BrowserTab, plan: Plan) {
  for fruit in plan.picks() {
    tab.click(block.vine_of(fruit).name())
    tab.click("Fruit {block.place_on_vine(fruit) + 1}")
  }
}

// Each leg is a row, and the vines in it that she takes one fruit from.
pub fn pick_along(tab: BrowserTab, legs: [(Int, List<Int>)]) {
  var place = 0
  for (row, vines) in legs {
    for vine in vines {
      place = (place + 7) % 24
      tab.click("Row {row}, vine {vine}")
      tab.click("Fruit {place + 1}")
    }
  }
}

// Whether all of the target is between the top and the bottom of a window of that height.
pub fn is_in_sight(tab: BrowserTab, target: Str, height: Int) -> Bool {
  box = tab.bounding_box(target)
  0.0 <= box.y and box.y + box.height <= F64(height)
}
