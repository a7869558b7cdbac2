import test_tabs { BoundingBox, BrowserTab, css, open_blank_tab, wait }
import ../helpers { store_save }

with test_tabs

fn open_touch_screen(width: Int, height: Int) -> BrowserTab {
  tab = open_blank_tab()
  tab.add_touch_screen()
  tab.resize(width, height)
  tab.visit("/")
  tab
}

fn pictures(tab: BrowserTab) -> List<BoundingBox> { tab.bounding_boxes(css("figure > svg")) }

test "on a tablet, a second tap on the same spot finds the same vine" {
  set_time_limit(120s)
  (width, height) = each((768, 1024), (1180, 820), (820, 1180))
  tab = open_touch_screen(width, height)
  (before, vine) = (pictures(tab), tab.bounding_box("Row 4, vine 5"))
  for _ in 0..2 {
    tab.finger_down(css("html"), vine.x + vine.width / 2.0, vine.y + vine.height / 2.0)
    tab.finger_up()
    wait(700ms)
    expect pictures(tab) == before
  }

  expect tab.is_visible("Under row 4, vine 5") and tab.texts(css("#time-left")) == ["56 min 40 s"]
}

const widths = [320, 360, 390, 430, 480, 760, 768, 820, 844, 900, 1024, 1100, 1180, 1280, 1920]

// Where the pictures are on the page, and how long the page is, at each width.
fn layouts(tab: BrowserTab) -> List<(Int, List<F64>)> {
  widths.map(width => {
    tab.resize(width, 2000)
    (width, pictures(tab).map(box => box.y) + [tab.bounding_box(css(".page")).height])
  })
}

fn expect_still(tab: BrowserTab, before: [(Int, List<F64>)]) {
  for i, layout in layouts(tab) { expect layout == before[i] }
}

// Between them, these have the shortest and the longest captions, and every zone's name.
const vines = ["Row 2, vine 5", "Row 4, vine 5", "Row 2, vine 11", "Row 8, vine 12"]

test "at any width, walking, picking and Undo move neither picture" {
  set_time_limit(480s)
  tab = open_touch_screen(1920, 2000)
  tab.set_reduced_motion(true)
  before = layouts(tab)
  for target in vines[..] + ["Undo", "Fruit 1"] {
    tab.tap(target)
    expect_still(tab, before)
  }

  // The caption changes again when the tray has room for 9, and when it's full.
  for place in 2..=21 { tab.tap("Fruit {place}") }
  expect_still(tab, before)
  tab.tap("Row 2, vine 8")
  for place in 1..=9 { tab.tap("Fruit {place}") }
  expect tab.is_visible("Mid-slope · One vine in · Time to call")
  expect_still(tab, before)
}

test "at any width, choosing a vine or a sample in the debrief moves neither picture" {
  set_time_limit(120s)
  tab = open_touch_screen(1920, 4000)
  tab.set_reduced_motion(true)
  store_save(tab, `{"moves":[{"pick":0},{"call":"ready"}]}`)
  before = layouts(tab)
  for target in vines[..] + ["Show a random sample"] {
    tab.click(target)
    expect_still(tab, before)
  }
}

test "in a short window, no key scrolls the map, wherever the focus was" {
  set_time_limit(120s)
  (width, height) = each((390, 664), (844, 390))
  tab = open_touch_screen(width, height)
  for target in ["Row 8, vine 3", "Fruit 18", css("#tray-count")] {
    tab.click(target)
    before = pictures(tab)
    for key in ["right", "down", "ctrl+z", "up"] {
      tab.press(key)
      wait(500ms)
      expect pictures(tab) == before
    }
  }
}
