import test_tabs { css, open_tab }
import ../helpers { click_each, stored_save }

test "every fruit's dot is inside its own vine's frame" {
  for fruit in block.all_fruit() {
    (dot, trunk) = (dot_of(fruit), spot_of(block.vine_of(fruit)).point())
    expect (dot.x - trunk.x).abs() < 27.0 and trunk.y - 28.0 < dot.y < trunk.y + 11.0
  }
}

test "the arrow keys change vines only once the focus is among the pictures" with test_tabs {
  set_time_limit(120s)
  tab = open_tab("/")
  click_each(tab, ["Fruit 1", "Call it ready", "Make the call"])
  expect tab.is_focused(css("h2"))
  tab.press("right")
  expect tab.is_visible("Under row 1, vine 1") and tab.is_focused(css("h2"))

  tab.click("Row 8, vine 11")
  for key in ["right", "right", "up"] { tab.press(key) }
  expect tab.is_visible("Under row 8, vine 12") and tab.is_focused(css("#field"))
  tab.press("down")
  expect tab.is_visible("Under row 7, vine 12")
}

test "on a phone, the buttons change vines, and save nothing" with test_tabs {
  set_time_limit(120s)
  tab = open_tab("/")
  tab.resize(375, 800)
  click_each(tab, ["Fruit 1", "Call it ready", "Make the call"])
  save = stored_save(tab)
  click_each(tab, ["Up the hill", "Up the hill", "Next row"])
  expect tab.is_visible("Under row 2, vine 3") and stored_save(tab) == save
}
