import test_tabs { css, open_tab, wait }

with test_tabs

test "on every vine, each fruit is above her hat's brim or below her chin, wherever she stands" {
  for height in Factor.height.zones() {
    feet = vine_scene.ground - F64(lift(height))
    (brim, chin) = (feet - 151.0 * 1.12, feet - 125.0 * 1.12)
    for fruit in block.all_fruit() {
      // A shaded fruit's leaf reaches 52 above its middle, and a picked one's ring 30 below.
      y = position_of(fruit).y
      expect y + 30.0 <= brim or y - 52.0 >= chin
    }
  }
}

test "no fruit or label is drawn over her face, whichever fruit she picks" {
  set_time_limit(120s)
  tab = open_tab("/")
  tab.set_reduced_motion(true)
  for place in 1..=24 {
    tab.click("Fruit {place}")
    wait(1s)
    face = tab.bounding_box(css(".moving .face"))
    others = tab.bounding_boxes(css(".skin, .cut-fruit .flesh, .height rect"))
    expect others.size == 27 and not others.any(other => other.overlaps(face))
  }

  expect tab.count(css(".reading")) == 24
}

test "each height takes the time that its label says" {
  tab = open_tab("/")
  expect tab.texts(css(".height"))
    == ["Easy reach · 30 s", "At a stretch · 1 min", "Up the ladder · 2 min"]
  for (fruit, left) in [
    ("Fruit 7", "59 min 30 s"), ("Fruit 8", "58 min 30 s"), ("Fruit 17", "56 min 30 s"),
  ] {
    tab.click(fruit)
    expect tab.texts(css("#time-left")) == [left]
  }
}

test "a fruit is picked once, despite a double click, a key, a return visit and a reload" {
  tab = open_tab("/")
  tab.double_click("Fruit 1")
  tab.press("enter")
  tab.click("Row 1, vine 2")
  expect tab.count(css(".kiwifruit")) == 24
  tab.click("Row 1, vine 1")
  tab.reload()
  expect tab.count(css(".kiwifruit")) == 23 and tab.is_disabled("Fruit 1")
  expect tab.texts(css("#time-left")) == ["58 min 50 s"]
}

test "a thirty-first fruit stays on the vine" {
  tab = open_tab("/")
  for vine in ["Row 1, vine 1", "Row 1, vine 2"] {
    tab.click(vine)
    for place in 1..=15 { tab.click("Fruit {place}") }
  }

  tab.click("Fruit 16")
  expect tab.is_visible("Your tray is full. Make your call.")
  expect tab.count(css(".reading")) == 30 and tab.count(css(".kiwifruit")) == 9
}

test "each fruit is drawn and described in its own light" {
  tab = open_tab("/")
  expect ["shade", "dappled", "sun"].map(light => tab.count(css(".kiwifruit.{light}")))
    == [7, 10, 7]
  expect tab.attribute("Fruit 1", "data-tip") == "Easy reach, in deep shade"
  expect tab.attribute("Fruit 18", "data-tip") == "Up the ladder, in full sun"
}
