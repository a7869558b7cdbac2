import test_tabs { css, open_tab, wait }

test "on every vine, each fruit is above her hat's brim or below her chin, wherever she stands" {
  for height in Factor.height.zones() {
    feet = vine_scene.ground - F64(lift(height))
    (brim, chin) = (feet - 151.0 * 1.12, feet - 125.0 * 1.12)
    for fruit in block.all_fruit() {
      // A shaded fruit's leaf reaches 52 above its middle, and a picked one's ring 30 below.
      y = position_of(fruit).y
      expect y + 30.0 <= brim or y - 52.0 >= chin
    }
  }
}

test "no fruit or label is drawn over her face, whichever fruit she picks" with test_tabs {
  set_time_limit(120s)
  tab = open_tab("/")
  tab.set_reduced_motion(true)
  for place in 1..=24 {
    tab.click("Fruit {place}")
    wait(1s)
    face = tab.bounding_box(css(".moving .face"))
    others = tab.bounding_boxes(css(".skin, .cut-fruit .flesh, .height rect"))
    expect others.size == 27 and not others.any(other => other.overlaps(face))
  }

  expect tab.count(css(".reading")) == 24
}
