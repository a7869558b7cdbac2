import test_tabs { css, open_tab, wait }

with test_tabs

test "walking takes time, and leaves a trail to where she stands" {
  tab = open_tab("/")
  expect tab.attribute("Row 2, vine 2", "data-tip") == "1 min away"
  tab.click("Row 2, vine 2")
  wait(1s)
  expect tab.texts(css("#time-left")) == ["59 min"]
  expect tab.attribute(css(".route"), "points") == "90.8,493.6 144.8,491.3 163.8,452.3"
  expect tab.attribute(css(".walker"), "transform")?.starts_with("translate(163.8,452.3)") == true
}
