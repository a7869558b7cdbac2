// These are of the page as a whole. The tests of one view are beside it, in views/.
import test_tabs { css, open_tab }
import ./helpers { click_each, expect_nothing_cut_off }

with test_tabs

test "whatever has a tooltip can take the focus, on the walk and in the debrief" {
  tab = open_tab("/")
  if each(false, true) {
    click_each(tab, ["Fruit 1", "Call it unready", "Make the call"])
  }

  expect tab.count(css("[data-tip]")) > 0
  expect tab.count(css("[data-tip]:not([tabindex]):not(button)")) == 0
}

test "on a phone, buttons walk, and no column of any table is cut off" {
  set_time_limit(120s)
  tab = open_tab("/")
  tab.resize(375, 800)
  expect tab.is_disabled("Down the hill") and tab.is_disabled("Previous row")
  click_each(tab, ["Up the hill", "Up the hill", "Next row", "Fruit 1"])
  expect tab.is_visible("Under row 2, vine 3") and not tab.overflows_horizontally(css("html"))
  tab.click("Call it ready")
  tab.click("Make the call")
  expect_nothing_cut_off(tab, [
    ".slope-finding", ".edge-finding", ".height-finding", ".light-finding", "#logbook",
  ])
}

test "README.md's first walk runs as shown" {
  set_time_limit(120s)
  tab = open_tab("/")
  click_each(tab, ["Fruit 2", "Fruit 18"])
  tab.press("right")
  tab.click("Fruit 2")
  expect tab.is_visible("Under row 1, vine 2")
  expect tab.texts(css(".reading")) == ["5.3", "6.8", "4.9"]
  expect tab.texts(css("#time-left")) == ["56 min 40 s"]

  click_each(tab, ["Call it unready", "Make the call"])
  expect tab.texts(css("h2")) == ["The right call, from a sample you couldn't trust."]
  expect tab.texts(css("#method .big-figure")) == ["15 out of 100, not yet sound"]
  expect tab.texts(css("#call dd"))[..2] == ["5.66 °Brix", "5.98 °Brix"]
  expect tab.texts(css(".facts p")) == [
    "You read 0.32 too low. 423 of the 1,000 random samples missed by as much.",
    "How far can 3 fruit be trusted? 680 of the 1,000 random samples point to the right call.",
  ]
}
