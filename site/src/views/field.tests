import test_tabs { BoundingBox, BrowserTab, css, open_blank_tab, wait }

with test_tabs

fn open_touch_screen(width: Int, height: Int) -> BrowserTab {
  tab = open_blank_tab()
  tab.add_touch_screen()
  tab.resize(width, height)
  tab.visit("/")
  tab
}

fn pictures(tab: BrowserTab) -> List<BoundingBox> { tab.bounding_boxes(css("figure > svg")) }

test "on a tablet, a second tap on the same spot finds the same vine" {
  set_time_limit(120s)
  (width, height) = each((768, 1024), (1180, 820), (820, 1180))
  tab = open_touch_screen(width, height)
  (before, vine) = (pictures(tab), tab.bounding_box("Row 4, vine 5"))
  for _ in 0..2 {
    tab.finger_down(css("html"), vine.x + vine.width / 2.0, vine.y + vine.height / 2.0)
    tab.finger_up()
    wait(700ms)
    expect pictures(tab) == before
  }

  expect tab.is_visible("Under row 4, vine 5") and tab.texts(css("#time-left")) == ["56 min 40 s"]
}
