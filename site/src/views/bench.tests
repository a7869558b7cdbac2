import test_tabs { css, open_tab }
import ../helpers { click_each }

with test_tabs

test "the bench shows each reading, the latest one and their average" {
  tab = open_tab("/")
  expect tab.texts(css("#latest, #tray-count, #average"))
    == ["–", "0 of 30 fruit, from 0 vines", "–"]
  click_each(tab, ["Fruit 2", "Fruit 18", "Row 1, vine 2", "Fruit 2"])
  expect tab.texts(css(".reading")) == ["5.3", "6.8", "4.9"]
  expect tab.texts(css(".cut-fruit")) == ["4.9"]

  // The eyepiece has its mark for 5 degrees at 62, and each degree is 12 high.
  expect tab.attribute(css(".juice"), "style")?.contains(" 64px") == true

  // A third of 17.0 is 5.666, and averages are rounded down.
  expect tab.texts(css("#latest, #tray-count, #average"))
    == ["4.9", "3 of 30 fruit, from 2 vines", "5.66"]
}
