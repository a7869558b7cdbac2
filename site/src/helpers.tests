// What several page tests do, and what they look for. Their walks are in rules/walks.tests.
import json
import test_tabs { BrowserTab, css, open_tab }
import ./rules/block { Fruit }
import ./rules/walks { Plan, after_walks }

pub fn click_each(tab: BrowserTab, targets: [Str]) {
  for target in targets { tab.click(target) }
}

// She walks to each fruit's vine, and picks it.
pub fn pick(tab: BrowserTab, picks: [Fruit]) {
  for i, fruit in picks {
    vine = block.vine_of(fruit)
    if i == 0 or vine != block.vine_of(picks[i - 1]) { tab.click(vine.name()) }
    tab.click("Fruit {block.place_on_vine(fruit) + 1}")
  }
}

pub fn stored_save(tab: BrowserTab) -> Text? { tab.stored(:local, "notebook") }

// The page takes this for another tab's save. A tab that's frozen in the background misses it.
pub fn store_save(tab: BrowserTab, save: Str?, is_heard: Bool = true) {
  tab.store(:local, "notebook", save, is_heard: is_heard)
}

pub fn open_save(save: Str) -> BrowserTab {
  tab = open_tab("/")
  store_save(tab, save)
  tab.reload()
  tab
}

// The save that's left at the debrief of the last of these walks.
pub fn save_after(plans: [Plan]) -> Text { json.encode(after_walks(plans)) }

// She has made these picks on that block, and has yet to call it.
pub fn after_picking(block_number: Int, picks: [Fruit]) -> BrowserTab {
  tab = open_save("\{\"block_number\":{block_number}}")
  expect tab.is_visible("Is block {block_number} ready to harvest?")
  pick(tab, picks)
  tab
}

pub fn route(tab: BrowserTab) -> Text {
  tab.attribute(css(".route"), "points") else panic("no route is drawn")
}

// The route, and all the words and figures above the logbook. Every kind of card is an article.
pub fn debrief_shown(tab: BrowserTab) -> List<Text> {
  tab.texts(css("h2, #method, #call, figure, .luck-chart, article")) + [route(tab)]
}

// The rows of the tables on the cards that match.
pub fn zone_rows(tab: BrowserTab, card: Str) -> List<Text> {
  cells = tab.texts(css("{card} td"))
  cells.chunks(cells.size / tab.count(css("{card} tbody tr"))).map(row => row.join(" | "))
}

// The page fits its window, and each of these panels has room for its whole table.
pub fn expect_nothing_cut_off(tab: BrowserTab, panels: [Str]) {
  expect not tab.overflows_horizontally(css("html"))
  for panel in panels {
    expect tab.bounding_box(css("{panel} table")).width <= tab.bounding_box(css(panel)).width - 20.0
  }
}

// Whether all of the target is between the top and the bottom of a window of that height.
pub fn is_in_sight(tab: BrowserTab, target: Str, height: Int) -> Bool {
  box = tab.bounding_box(target)
  0.0 <= box.y and box.y + box.height <= F64(height)
}
