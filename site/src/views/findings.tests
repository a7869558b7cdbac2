// The figures here were worked out separately, from lists of the blocks' fruit and random samples.
import test_tabs { BrowserTab, css, open_tab }
import ../helpers { after_picking, click_each, expect_nothing_cut_off, open_save, pick, zone_rows }
import ../rules/walks { Plan }
import ../rules/block

with test_tabs

test "every habit is shown with each zone's count beside its share" {
  tab = open_tab("/")
  pick(tab, Plan.lazy.picks())
  tab.click("Call it unready")
  expect tab.texts(css(".finding .badge")) == List.filled(4, "Habit, −25")
  expect zone_rows(tab, ".finding") == [
    "Foot | 18 (60%) | 25% | 7.5 | 5.62",
    "Mid-slope | 12 (40%) | 42% | 12.5 | 5.82",
    "Top | 0 (0%) | 33% | 10.0 | 6.44",
    "Edge | 30 (100%) | 38% | 11.3 | 6.33",
    "One vine in | 0 (0%) | 29% | 8.8 | 5.86",
    "Interior | 0 (0%) | 33% | 10.0 | 5.69",
    "Easy reach | 30 (100%) | 29% | 8.8 | 5.70",
    "At a stretch | 0 (0%) | 38% | 11.3 | 5.94",
    "Up the ladder | 0 (0%) | 33% | 10.0 | 6.27",
    "Deep shade | 21 (70%) | 34% | 10.1 | 5.53",
    "Dappled | 6 (20%) | 36% | 10.9 | 6.00",
    "Full sun | 3 (10%) | 30% | 9.0 | 6.46",
  ]

  first_row = ".slope-finding tbody tr:first-child"
  expect tab.attribute(css("{first_row} .picked"), "style") == "width: 60%;"
  expect tab.attribute(css("{first_row} .share"), "style") == "left: 25%;"
}

test "a doubt in a small tray is shown with each zone's count beside its share too" {
  tab = open_tab("/")
  click_each(tab, ["Fruit 1", "Fruit 8", "Fruit 18", "Call it ready", "Make the call"])

  // One random sample in 64 has all three of its fruit from the foot.
  expect tab.texts(css(".slope-finding .badge")) == ["Doubtful, −5"]
  expect zone_rows(tab, ".finding")[..3] == [
    "Foot | 3 (100%) | 25% | 0.8 | 5.62",
    "Mid-slope | 0 (0%) | 42% | 1.3 | 5.82",
    "Top | 0 (0%) | 33% | 1.0 | 6.44",
  ]
}

test "a single habit is found, and fails the method" {
  set_time_limit(120s)
  tab = open_tab("/")
  pick(tab, Plan.one_vine_in.picks())
  tab.click("Call it unready")
  expect tab.texts(css("#method .big-figure")) == ["75 out of 100, not yet sound"]
  expect tab.texts(css(".edge-finding.habit td b")) == ["6", "18", "6"]
  expect tab.texts(css(".habit .evidence")) == [
    "A fair count one vine in from the edge is 8.8, and you picked 18 there. "
      + "2 of the 1,000 random samples strayed as far from the shares.",
  ]
}

test "a full tray with nothing from the foot shows a habit, and fails" {
  set_time_limit(120s)
  tab = after_picking(2, Plan.no_foot.picks())
  tab.click("Call it ready")
  expect tab.texts(css(".slope-finding td b")) == ["0", "20", "10"]
  expect tab.texts(css(".finding .badge"))
    == ["Habit, −25", "Within luck", "Within luck", "Within luck"]
  expect tab.texts(css("h2")) == ["The right call, from a sample you couldn't trust."]
  expect tab.texts(css(".big-figure"))
    == ["75 out of 100, not yet sound", "Right You said ready, and it was ready"]
  expect tab.texts(css("#logbook td")) == ["2", "30", "75", "Ready, right", "This one"]
  expect tab.texts(css(".habit .evidence")) == [
    "A fair count at the foot of the slope is 7.5, and you picked 0 there. "
      + "None of the 1,000 random samples left that zone out. "
      + "In a tray of 20 or more, that's always a habit.",
  ]

  expect tab.is_visible(
    "No sample matches the crop exactly, but a tray of 20 or more that leaves out a zone always "
      + "shows a habit. Otherwise, yours shows a habit if at most 10 of the random samples were as "
      + "lopsided, and is doubtful if at most 50 were. "
      + "Each bar is your picks, and its tick is the zone's share."
  )
}

test "leaving out the foot fails on blocks that are unready too" {
  set_time_limit(120s)
  number = each(1, 3)
  tab = after_picking(number, Plan.no_foot.picks())
  tab.click("Call it unready")
  if number == 3 {
    expect tab.texts(css("#call dd"))[..2] == ["5.77 °Brix", "5.95 °Brix"]
  }

  expect tab.texts(css(".big-figure"))
    == ["75 out of 100, not yet sound", "Right You said unready, and it was unready"]
}

test "stopping one fruit short doesn't excuse leaving out the foot" {
  set_time_limit(120s)
  tab = after_picking(3, Plan.no_foot.picks()[..29])
  click_each(tab, ["Call it ready", "Make the call"])
  expect tab.texts(css(".slope-finding td b")) == ["0", "19", "10"]
  expect tab.texts(css("#method .big-figure")) == ["73 out of 100, not yet sound"]
}

test "tilting to the top, the edge and the sun at once isn't put down to bad luck" {
  set_time_limit(120s)
  tab = open_tab("/")
  pick(tab, Plan.small_tilts.picks())
  tab.click("Call it ready")
  expect tab.texts(css("h2")) == ["Your sample led you astray."]
  expect tab.texts(css("#method .big-figure")) == ["75 out of 100, not yet sound"]
  expect tab.texts(css("#method dd")) == ["−25", "nothing off", "nothing off"]
  expect tab.texts(css(".finding .badge")) == List.filled(4, "Within luck")
  expect tab.texts(css("#logbook td")) == ["1", "30", "75", "Ready, wrong", "This one"]
  expect tab.is_visible("1 block walked: 0 sound methods, 0 right calls")

  expect tab.texts(css(".tilt-card .badge")) == ["Habit, −25"]
  expect tab.texts(css(".tilt-card .evidence"))
    == [said_of_tilts("at the top of the slope, on the edge of the block and in full sun", 2)]
  expect tab.has_text(css(".tilt-card .advice"), "Before you set off, plan how many fruit to take")
  expect zone_rows(tab, ".tilt-card") == [
    "Foot | 4 (13%) | 25% | 7.5 | 5.62",
    "Mid-slope | 12 (40%) | 42% | 12.5 | 5.82",
    "Top | 14 (47%) | 33% | 10.0 | 6.44",
    "Edge | 17 (57%) | 38% | 11.3 | 6.33",
    "One vine in | 9 (30%) | 29% | 8.8 | 5.86",
    "Interior | 4 (13%) | 33% | 10.0 | 5.69",
    "Deep shade | 8 (27%) | 34% | 10.1 | 5.53",
    "Dappled | 11 (37%) | 36% | 10.9 | 6.00",
    "Full sun | 11 (37%) | 30% | 9.0 | 6.46",
  ]

  expect tab.has_text(
    css(".debrief"),
    "together they are one if at most 10 of the random samples tilted as much over all three.",
  )
}

fn said_of_tilts(places: Str, as_tilted: Int) -> Text {
  "No single lean is a habit, but together they are. You favored fruit {places}. "
    + "{as_tilted} of the 1,000 random samples tilted as much."
}

test "tilts are a habit when exactly 10 random samples tilted as much" {
  set_time_limit(120s)
  tab = after_picking(8, Plan.small_tilts.picks())
  tab.click("Call it ready")
  expect tab.texts(css("#method .big-figure")) == ["75 out of 100, not yet sound"]
  expect tab.texts(css(".tilt-card .evidence"))
    == [said_of_tilts("at the top of the slope, on the edge of the block and in full sun", 10)]
}

test "tilts cost nothing and show nothing when 11 random samples tilted as much" {
  set_time_limit(120s)
  tab = after_picking(7, Plan.small_tilts.picks())
  tab.click("Call it unready")
  expect tab.texts(css("#method .big-figure")) == ["100 out of 100, sound"]
  expect tab.texts(css("h2")) == ["A sound sample, and the right call."]
  expect tab.count(css(".tilt-card, .habit")) == 0
}

test "tilts together cost 25 on top of a doubt, whichever way she calls" {
  set_time_limit(120s)
  call = each("ready", "unready")
  tab = after_picking(5, Plan.small_tilts.picks())
  tab.click("Call it {call}")
  expect tab.texts(css("#method .big-figure")) == ["70 out of 100, not yet sound"]
  expect tab.texts(css("#method dd")) == ["−30", "nothing off", "nothing off"]
  expect tab.texts(css(".edge-finding .badge")) == ["Doubtful, −5"]
  expect tab.texts(css(".tilt-card .evidence"))
    == [said_of_tilts("at the top of the slope, on the edge of the block and in deep shade", 7)]
  expect tab.texts(css(".tilt-card td b"))[6..] == ["11", "12", "7"]
  if call == "ready" {
    expect tab.texts(css("h2")) == ["The right call, from a sample you couldn't trust."]
  }
}

test "tilts together never add to a factor's habit" {
  set_time_limit(120s)
  tab = open_tab("/")
  pick(tab, Plan.small_tilts.picks().map(fruit => block.vine_of(fruit).fruit()[0]))
  tab.click("Call it ready")
  expect tab.texts(css(".finding .badge"))
    == ["Within luck", "Within luck", "Habit, −25", "Habit, −25"]
  expect tab.texts(css("#method .big-figure")) == ["50 out of 100, not yet sound"]
  expect tab.count(css(".tilt-card")) == 0
}

test "a small tray's tilts add up too, and no end is named where the tilt is zero" {
  set_time_limit(120s)
  tab = open_tab("/")
  pick(tab, [5, 15, 113, 136, 143, 202, 208, 219, 281, 329, 490, 622])
  click_each(tab, ["Call it ready", "Make the call"])

  // The foot and the top are each one over their fair counts of 3 and 4.
  expect tab.texts(css(".tilt-card td b")) == ["4", "3", "5", "9", "3", "0", "2", "3", "7"]
  expect tab.texts(css(".tilt-card .evidence"))
    == [said_of_tilts("on the edge of the block and in full sun", 9)]
  expect tab.texts(css("#method dd")) == ["−30", "−36", "−12"]
}

fn debrief_after(plan: Plan, number: Int) -> BrowserTab {
  tab = after_picking(number, plan.picks())
  tab.click("Call it unready")
  tab
}

test "keeping to the lowest vine of each slope zone is a habit, shown with its counts and shares" {
  set_time_limit(120s)
  tab = debrief_after(:lowest_vines, 4)
  expect tab.texts(css("h2")) == ["Your sample led you astray."]
  expect tab.texts(css("#method .big-figure")) == ["75 out of 100, not yet sound"]
  expect tab.texts(css("#method dd")) == ["−25", "nothing off", "nothing off"]
  expect tab.texts(css("#call dd"))[..2] == ["6.09 °Brix", "6.50 °Brix"]
  expect tab.texts(css("#logbook td")) == ["4", "30", "75", "Unready, wrong", "This one"]
  expect tab.texts(css(".habit .badge")) == ["Habit, −25"]
  expect tab.texts(css(".lean-card .evidence")) == [
    "You favored the lower vines of the slope zones, which are vines 1, 4, 5, 9 and 10. "
      + "None of the 1,000 random samples leaned as far.",
  ]

  expect zone_rows(tab, ".lean-card") == [
    "Lower vines | 30 (100%) | 42% | 12.5 | 6.39",
    "Middle vines | 0 (0%) | 17% | 5.0 | 6.13",
    "Upper vines | 0 (0%) | 42% | 12.5 | 6.75",
  ]

  expect tab.has_text(css(".debrief"), "is one if none of the random samples leaned as far.")
}

test "a lean within the slope zones gets no card and costs no more beside another habit" {
  set_time_limit(120s)
  tab = debrief_after(:lowest_but_no_top, 1)
  expect tab.texts(css("#method .big-figure")) == ["75 out of 100, not yet sound"]
  expect tab.texts(css(".habit h4")) == ["Slope"] and tab.count(css(".lean-card")) == 0
}

test "a lean to the upper vines is a habit only where no random sample leans as far" {
  set_time_limit(120s)
  matched = debrief_after(:upper_vines, 1)
  expect matched.texts(css("#method .big-figure")) == ["100 out of 100, sound"]
  expect matched.count(css(".lean-card, .habit")) == 0
  matched.close()

  tab = debrief_after(:upper_vines, 3)
  expect tab.texts(css("#method .big-figure")) == ["75 out of 100, not yet sound"]
  expect tab.texts(css(".lean-card td b")) == ["3", "7", "20"]
  expect tab.texts(css(".lean-card .evidence")) == [
    "You favored the upper vines of the slope zones, which are vines 3, 7, 8, 11 and 12. "
      + "None of the 1,000 random samples leaned as far.",
  ]
}

test "on a phone, no column is cut off from the card for a tilt habit" {
  set_time_limit(120s)

  // This one fruit is at the foot, in the interior and in full sun.
  tab = open_save(`{"moves":[{"go":{"row":2,"bay":2}},{"pick":625},{"call":"ready"}]}`)
  tab.resize(375, 800)
  expect_nothing_cut_off(tab, [".tilt-card"])
}
