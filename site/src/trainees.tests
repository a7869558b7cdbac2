// Walks that several page tests start from, and what they look for.
import json
import test_tabs { BrowserTab, open_tab }
import ./rules/block { Fruit }
import ./rules/notebook { Notebook }

pub fn open_save(notebook: Notebook) -> BrowserTab {
  tab = open_tab("/")
  tab.store(:local, "notebook", json.encode(notebook))
  tab.reload()
  tab
}

// She walks to each fruit's vine, and picks it.
pub fn pick(tab: BrowserTab, picks: [Fruit]) {
  for i, fruit in picks {
    vine = block.vine_of(fruit)
    if i == 0 or vine != block.vine_of(picks[i - 1]) { tab.click(vine.name()) }
    tab.click("Fruit {block.place_on_vine(fruit) + 1}")
  }
}

// Whether all of the target is between the top and the bottom of a window of that height.
pub fn is_in_sight(tab: BrowserTab, target: Str, height: Int) -> Bool {
  box = tab.bounding_box(target)
  0.0 <= box.y and box.y + box.height <= F64(height)
}
