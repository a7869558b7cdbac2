import test_tabs { css, open_tab, wait }

with test_tabs

test "walking takes time, and leaves a trail to where she stands" {
  tab = open_tab("/")
  expect tab.attribute("Row 2, vine 2", "data-tip") == "1 min away"
  tab.click("Row 2, vine 2")
  wait(1s)
  expect tab.texts(css("#time-left")) == ["59 min"]
  expect tab.attribute(css(".route"), "points") == "90.8,493.6 144.8,491.3 163.8,452.3"
  expect tab.attribute(css(".walker"), "transform")?.starts_with("translate(163.8,452.3)") == true
}

test "the arrow keys walk, and stop at the side of the block" {
  tab = open_tab("/")
  for key in ["left", "down", "right", "right", "up"] { tab.press_in(css("#field"), key) }
  expect tab.attribute(css(".vine.here"), "aria-label") == "Row 2, vine 3"
  expect tab.texts(css("#time-left")) == ["58 min 40 s"]
}

test "each height takes the time that its label says" {
  tab = open_tab("/")
  expect tab.texts(css(".height"))
    == ["Easy reach · 30 s", "At a stretch · 1 min", "Up the ladder · 2 min"]
  for (fruit, left) in [
    ("Fruit 7", "59 min 30 s"), ("Fruit 8", "58 min 30 s"), ("Fruit 17", "56 min 30 s"),
  ] {
    tab.click(fruit)
    expect tab.texts(css("#time-left")) == [left]
  }
}

test "a fruit is picked once, despite a double click, a key, a return visit and a reload" {
  tab = open_tab("/")
  tab.double_click("Fruit 1")
  tab.press("enter")
  tab.click("Row 1, vine 2")
  expect tab.count(css(".kiwifruit")) == 24
  tab.click("Row 1, vine 1")
  tab.reload()
  expect tab.count(css(".kiwifruit")) == 23 and tab.is_disabled("Fruit 1")
  expect tab.texts(css("#time-left")) == ["58 min 50 s"]
}

test "the keyboard can pick, and then walk on" {
  tab = open_tab("/")
  tab.press_in("Fruit 1", "enter")
  tab.press_in("Fruit 2", "space")
  expect tab.texts(css(".picked-count")) == ["2"]
  for key in ["right", "right", "right", "up"] { tab.press(key) }
  expect tab.is_visible("Under row 2, vine 4") and tab.is_visible("Mid-slope · One vine in")
}
