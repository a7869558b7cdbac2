import test_tabs { css, open_tab, wait }
import ../helpers { is_in_sight }

with test_tabs

test "the briefing opens at its title, even after she has read to its end" {
  set_time_limit(120s)
  (width, height) = each((390, 664), (1366, 650))
  tab = open_tab("/")
  tab.resize(width, height)
  for _ in 0..2 {
    tab.click("How it works")
    wait(1s)
    expect is_in_sight(tab, css("dialog h2"), height)
    tab.scroll_by(css("dialog"), 0.0, 2000.0)
    wait(1s)
    expect is_in_sight(tab, "Back to the orchard", height)
    expect not is_in_sight(tab, css("dialog h2"), height)
    tab.click("Back to the orchard")
    wait(1s)
  }
}

test "in any window, each dialog opens with its title in sight" {
  set_time_limit(120s)
  tab = open_tab("/")
  tab.set_reduced_motion(true)
  tab.click("Fruit 1")
  opener = each("How it works", "Call it ready")
  for (width, height) in [(320, 480), (568, 260), (844, 390), (768, 1024), (1280, 720)] {
    tab.resize(width, height)
    tab.press_in(opener, "enter")
    expect is_in_sight(tab, css("dialog h2"), height)
    tab.press("escape")
  }
}

test "the briefing can be read in mid-walk, and no key walks while it's open" {
  tab = open_tab("/")
  tab.click("Fruit 1")
  tab.click("How it works")
  expect tab.has_text(css("dialog"), "costs 25 for each habit, or 5 if it's doubtful")
  expect tab.has_text(
    css("dialog"),
    "A tray of 20 or more that leaves out a whole zone always shows a habit",
  )
  expect tab.has_text(
    css("dialog"),
    "at most 10 of the random samples tilt as much in total, they cost 25 together",
  )
  expect tab.has_text(
    css("dialog"),
    "vines 1, 4, 5, 9 and 10 are lower, vines 2 and 6 are middle, and the rest are upper",
  )
  expect tab.has_text(
    css("dialog"),
    "none of the random samples leans as far, that's a habit too, and costs 25",
  )
  expect tab.has_text(css("dialog"), "pools your latest 5 walks, and judges them as one tray")
  expect tab.has_text(
    css("dialog"),
    "signed off when at least 4 of your latest 5 kept walks are sound",
  )
  expect tab.has_text(css("dialog"), "Undo (Ctrl+Z or Cmd+Z) takes you back and returns the time")
  expect tab.has_text(css("dialog"), "A pick can't be undone")
  tab.press("right")
  tab.click("Back to the orchard")
  expect tab.count(css("dialog")) == 0 and tab.texts(css("#time-left")) == ["59 min 30 s"]
}
