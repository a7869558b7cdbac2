import test_tabs { css, open_tab, wait }
import ./helpers { click_each, expect_nothing_cut_off, open_save }

with test_tabs

test "walking takes time, and leaves a trail to where she stands" {
  tab = open_tab("/")
  expect tab.attribute("Row 2, vine 2", "data-tip") == "1 min away"
  tab.click("Row 2, vine 2")
  wait(1s)
  expect tab.texts(css("#time-left")) == ["59 min"]
  expect tab.attribute(css(".route"), "points") == "90.8,493.6 144.8,491.3 163.8,452.3"
  expect tab.attribute(css(".walker"), "transform")?.starts_with("translate(163.8,452.3)") == true
}

test "the arrow keys walk, and stop at the side of the block" {
  tab = open_tab("/")
  for key in ["left", "down", "right", "right", "up"] { tab.press(key) }
  expect tab.attribute(css(".vine.here"), "aria-label") == "Row 2, vine 3"
  expect tab.texts(css("#time-left")) == ["58 min 40 s"]
}

test "each height takes the time that its label says" {
  tab = open_tab("/")
  expect tab.texts(css(".height"))
    == ["Easy reach · 30 s", "At a stretch · 1 min", "Up the ladder · 2 min"]
  for (fruit, left) in [
    ("Fruit 7", "59 min 30 s"), ("Fruit 8", "58 min 30 s"), ("Fruit 17", "56 min 30 s"),
  ] {
    tab.click(fruit)
    expect tab.texts(css("#time-left")) == [left]
  }
}

test "a fruit is picked once, despite a double click, a key, a return visit and a reload" {
  tab = open_tab("/")
  tab.double_click("Fruit 1")
  tab.press("enter")
  tab.click("Row 1, vine 2")
  expect tab.count(css(".kiwifruit")) == 24
  tab.click("Row 1, vine 1")
  tab.reload()
  expect tab.count(css(".kiwifruit")) == 23 and tab.is_disabled("Fruit 1")
  expect tab.texts(css("#time-left")) == ["58 min 50 s"]
}

test "the keyboard can pick, and then walk on" {
  tab = open_tab("/")
  tab.press_in("Fruit 1", "enter")
  tab.press_in("Fruit 2", "space")
  expect tab.texts(css(".picked-count")) == ["2"]
  for key in ["right", "right", "right", "up"] { tab.press(key) }
  expect tab.is_visible("Under row 2, vine 4")
    and tab.is_visible("Mid-slope · One vine in · Tray has room for 28")
}

test "whatever has a tooltip can take the focus, on the walk and in the debrief" {
  tab = open_tab("/")
  if each(false, true) {
    click_each(tab, ["Fruit 1", "Call it unready", "Make the call"])
  }

  expect tab.count(css("[data-tip]")) > 0
  expect tab.count(css("[data-tip]:not([tabindex]):not(button)")) == 0
}

test "the bench shows each reading, the latest one and their average" {
  tab = open_tab("/")
  expect tab.texts(css("#latest, #tray-count, #average"))
    == ["–", "0 of 30 fruit, from 0 vines", "–"]
  click_each(tab, ["Fruit 2", "Fruit 18", "Row 1, vine 2", "Fruit 2"])
  expect tab.texts(css(".reading")) == ["5.3", "6.8", "4.9"]
  expect tab.texts(css(".cut-fruit")) == ["4.9"]

  // The eyepiece has its mark for 5 degrees at 62, and each degree is 12 high.
  expect tab.attribute(css(".juice"), "style")?.contains(" 64px") == true

  // A third of 17.0 is 5.666, and averages are rounded down.
  expect tab.texts(css("#latest, #tray-count, #average"))
    == ["4.9", "3 of 30 fruit, from 2 vines", "5.66"]
}

test "a thirty-first fruit stays on the vine" {
  tab = open_tab("/")
  for vine in ["Row 1, vine 1", "Row 1, vine 2"] {
    tab.click(vine)
    for place in 1..=15 { tab.click("Fruit {place}") }
  }

  tab.click("Fruit 16")
  expect tab.is_visible("Your tray is full. Make your call.")
  expect tab.count(css(".reading")) == 30 and tab.count(css(".kiwifruit")) == 9
}

test "two tabs share one tray" {
  (first, second) = (open_tab("/"), open_tab("/"))
  first.click("Fruit 1")
  second.click("Fruit 2")
  first.click("Fruit 3")
  expect second.is_disabled("Fruit 1") and first.is_disabled("Fruit 2")
  expect second.texts(css(".reading")) == ["5.9", "5.3", "5.8"]
}

test "a call needs a sample, and an early one can be thought better of" {
  tab = open_tab("/")
  expect tab.is_disabled("Call it ready") and tab.is_disabled("Call it unready")
  tab.click("Fruit 1")
  tab.click("Call it ready")
  tab.click("Keep picking")
  tab.click("Fruit 2")
  tab.click("Call it unready")
  expect tab.is_visible("Call it unready on 2 of 30 fruit?")
  tab.click("Make the call")
  tab.reload()
  expect tab.texts(css("#method dd")) == ["nothing off", "−56", "−28"]
}

test "when time runs out she's told, and can still call" {
  tab = open_tab("/")
  for _ in 0..4 {
    tab.click("Row 8, vine 12")
    tab.click("Row 1, vine 1")
  }

  expect tab.is_visible("There isn't time for that before the courier leaves.")
  for place in 1..=4 { tab.click("Fruit {place}") }
  expect tab.texts(css("#time-left, #prompt")) == ["10 s", "The courier is here"]
  tab.click("Call it ready")
  expect tab.is_visible("Debrief for block 1") and tab.is_visible("3 of 30 fruit")
}

test "she's told to call when the only fruit that there's time for is already in her tray" {
  set_time_limit(120s)
  tab = open_tab("/")
  for place in 1..=8 { tab.click("Fruit {place}") }
  for vine in ["Row 8, vine 12", "Row 8, vine 12", "Row 8, vine 12", "Row 1, vine 7"] {
    tab.click(vine)
    tab.click("Row 1, vine 1")
  }

  // That leaves time for a low fruit, but not for the walk to a vine that still has one.
  tab.click("Fruit 9")
  expect tab.texts(css("#time-left, #prompt")) == ["30 s", "The courier is here"]
  expect tab.is_visible("Foot · Edge · Time to call")
  tab.click("Call it ready")
  expect tab.is_visible("Debrief for block 1")
}

test "the briefing can be read in mid-walk, and no key walks while it's open" {
  tab = open_tab("/")
  tab.click("Fruit 1")
  tab.click("How it works")
  expect tab.has_text(css("dialog"), "costs 25 for each habit, or 5 if it's doubtful")
  expect tab.has_text(
    css("dialog"),
    "A tray of 20 or more that leaves out a whole zone always shows a habit",
  )
  expect tab.has_text(
    css("dialog"),
    "at most 10 of the random samples tilt as much in total, they cost 25 together",
  )
  expect tab.has_text(
    css("dialog"),
    "vines 1, 4, 5, 9 and 10 are lower, vines 2 and 6 are middle, and the rest are upper",
  )
  expect tab.has_text(
    css("dialog"),
    "none of the random samples leans as far, that's a habit too, and costs 25",
  )
  expect tab.has_text(css("dialog"), "pools your latest 5 walks, and judges them as one tray")
  expect tab.has_text(
    css("dialog"),
    "signed off when at least 4 of your latest 5 kept walks are sound",
  )
  expect tab.has_text(css("dialog"), "Undo (Ctrl+Z or Cmd+Z) takes you back and returns the time")
  expect tab.has_text(css("dialog"), "A pick can't be undone")
  tab.press("right")
  tab.click("Back to the orchard")
  expect tab.count(css("dialog")) == 0 and tab.texts(css("#time-left")) == ["59 min 30 s"]
}

test "on a phone, buttons walk, and no column of any table is cut off" {
  set_time_limit(120s)
  tab = open_tab("/")
  tab.resize(375, 800)
  expect tab.is_disabled("Down the hill") and tab.is_disabled("Previous row")
  click_each(tab, ["Up the hill", "Up the hill", "Next row", "Fruit 1"])
  expect tab.is_visible("Under row 2, vine 3") and not tab.overflows_horizontally(css("html"))
  tab.click("Call it ready")
  tab.click("Make the call")
  expect_nothing_cut_off(tab, [
    ".slope-finding", ".edge-finding", ".height-finding", ".light-finding", "#logbook",
  ])
}

test "on a phone, no column is cut off from the card for a tilt habit" {
  set_time_limit(120s)

  // This one fruit is at the foot, in the interior and in full sun.
  tab = open_save(`{"moves":[{"go":{"row":2,"bay":2}},{"pick":625},{"call":"ready"}]}`)
  tab.resize(375, 800)
  expect_nothing_cut_off(tab, [".tilt-card"])
}

test "each fruit is drawn and described in its own light" {
  tab = open_tab("/")
  expect ["shade", "dappled", "sun"].map(light => tab.count(css(".kiwifruit.{light}")))
    == [7, 10, 7]
  expect tab.attribute("Fruit 1", "data-tip") == "Easy reach, in deep shade"
  expect tab.attribute("Fruit 18", "data-tip") == "Up the ladder, in full sun"
}

test "README.md's first walk runs as shown" {
  set_time_limit(120s)
  tab = open_tab("/")
  click_each(tab, ["Fruit 2", "Fruit 18"])
  tab.press("right")
  tab.click("Fruit 2")
  expect tab.is_visible("Under row 1, vine 2")
  expect tab.texts(css(".reading")) == ["5.3", "6.8", "4.9"]
  expect tab.texts(css("#time-left")) == ["56 min 40 s"]

  click_each(tab, ["Call it unready", "Make the call"])
  expect tab.texts(css("h2")) == ["The right call, from a sample you couldn't trust."]
  expect tab.texts(css("#method .big-figure")) == ["15 out of 100, not yet sound"]
  expect tab.texts(css("#call dd"))[..2] == ["5.66 °Brix", "5.98 °Brix"]
  expect tab.texts(css(".facts p")) == [
    "You read 0.32 too low. 423 of the 1,000 random samples missed by as much.",
    "How far can 3 fruit be trusted? 680 of the 1,000 random samples point to the right call.",
  ]
}
