import json
import test_tabs { BrowserTab, css, open_tab }
import ../helpers {
  click_each, debrief_shown, expect_nothing_cut_off, open_save, pick, save_after, store_save,
  stored_save, zone_rows,
}
import ../rules/kept { Kept }
import ../rules/log { Entry }
import ../rules/notebook { Notebook }
import ../rules/walks { Plan, after_walks, take_walks }

with test_tabs

const no_verdicts = "There are no verdicts until you have 2 kept walks. "

test "an earlier debrief is as it was, and looking back in mid-walk changes nothing" {
  set_time_limit(120s)
  tab = open_tab("/")
  pick(tab, Plan.token_foot.picks())
  tab.click("Call it unready")
  as_called = debrief_shown(tab)
  expect tab.texts(css("#method .big-figure")) == ["95 out of 100, sound"]
  expect tab.count(css("#looking-back")) == 0 and tab.count(css("#sign-off")) == 1
  click_each(tab, ["Walk block 2", "Fruit 1"])
  save = stored_save(tab)

  tab.click("Your record")
  tab.press("right")
  expect tab.texts(css("#logbook td")) == ["1", "30", "95", "Unready, right", "Open"]
  expect tab.texts(css("#pool")) == [no_verdicts + "You have only block 1, so call one more."]
  expect tab.count(css(".finding")) == 0 and not tab.has_text(css("#about-logbook"), "wasn't kept")
  tab.click("Open block 1's debrief")
  expect debrief_shown(tab) == as_called and tab.is_visible("Earlier debrief for block 1")
  expect tab.count(css("#sign-off")) == 0
  expect tab.texts(css("#looking-back"))
    == ["You're looking back at block 1. Block 2 is as you left it."]
  expect tab.texts(css(".debrief .primary")) == ["Back to your record", "Back to the record"]

  tab.press("right")
  for key in ["right", "up"] { tab.press_in(css("#field"), key) }
  expect tab.is_visible("Under row 6, vine 6")
  click_each(tab, ["Back to your record", "Back to block 2"])
  expect tab.is_visible("Is block 2 ready to harvest?") and tab.is_visible("Under row 1, vine 1")
  expect tab.texts(css("#time-left, #tray-count")) == ["59 min 30 s", "1 of 30 fruit, from 1 vine"]
  expect stored_save(tab) == save

  tab.reload()
  click_each(tab, ["Your record", "Open block 1's debrief"])
  expect debrief_shown(tab) == as_called
}

test "an earlier debrief has the card for a tilt or a lean that it had when she called" {
  set_time_limit(120s)
  (plan, title) =
    each((Plan.small_tilts, "Your leans together"), (Plan.lowest_vines, "Within the slope zones"))
  tab = open_save(save_after([plan]))
  as_called = debrief_shown(tab)
  expect as_called.any(part => part.starts_with(title))
  click_each(tab, ["Walk block 2", "Your record", "Open block 1's debrief"])
  expect debrief_shown(tab) == as_called
}

test "an old save keeps the walk that it was left at, and its other lines say they weren't kept" {
  set_time_limit(120s)

  // This is the save as it was written before walks were kept.
  notebook = Notebook { ..after_walks([:fair, :fair, :token_foot]), earlier: [] }
  save = json.encode(notebook).replace(`,"earlier":[]`, "")
  expect not save.contains("earlier")

  tab = open_save(save)
  tab.click("Walk block 4")
  pick(tab, Plan.token_foot.picks())
  click_each(tab, ["Call it ready", "Your record"])
  expect tab.texts(css("#logbook td:first-child")) == ["4", "3", "2", "1"]
  expect tab.texts(css("#logbook td:last-child")) == ["Open", "Open", "Not kept", "Not kept"]
  expect tab.texts(css("#pool")) == ["This pools your 60 fruit from blocks 3 and 4."]
  expect tab.texts(css(".slope-finding .badge")) == ["Habit"]
  expect tab.has_text(css("#about-logbook"), "A walk that wasn't kept can't be reopened")

  tab.click("Open block 3's debrief")
  expect tab.is_visible("Earlier debrief for block 3") and tab.count(css("#earlier-score")) == 0
  expect tab.texts(css(".slope-finding td b")) == ["1", "19", "10"]

  // Block 4 is her own, so its debrief leads on.
  click_each(tab, ["Back to the record", "Open block 4's debrief"])
  expect tab.is_visible("Debrief for block 4") and tab.is_visible("Walk block 5")
}

test "a reopened debrief goes by today's rules, and says so if its line has another score" {
  set_time_limit(120s)
  var notebook = after_walks([:small_tilts])
  notebook.log[0].score = 100
  take_walks(edit notebook, [:fair, :fair, :small_tilts, :fair])
  tab = open_save(json.encode(notebook))
  expect tab.count(css("#earlier-score")) == 0
  tab.click("Your record")
  expect tab.texts(css("#logbook .badge")) == ["100", "75", "100", "100", "100"]
  expect tab.texts(css(".unmet li"))
    == ["You need 4 sound walks out of 5, and 2 of yours aren't sound."]
  expect tab.texts(css(".walks li")) == [
    "Block 1: 75, not sound",
    "Block 2: 100, sound",
    "Block 3: 100, sound",
    "Block 4: 75, not sound",
    "Block 5: 100, sound",
  ]

  tab.click("Open block 1's debrief")
  expect tab.texts(css("#method .big-figure")) == ["75 out of 100, not yet sound"]
  expect tab.texts(css("#earlier-score"))
    == ["You called this block under an earlier rule, and the logbook keeps its score of 100."]
}

test "the keyboard can open the record and an earlier debrief, and then walk on" {
  set_time_limit(120s)
  tab = open_save(save_after([:one_fruit]))
  tab.click("Walk block 2")
  tab.press_in("Your record", "enter")
  expect tab.is_focused(css("h2", text: "Your record"))
  tab.press_in("Open block 1's debrief", "enter")
  expect tab.is_focused(css(".debrief h2"))

  // The way back is the first stop after each heading.
  for key in ["tab", "enter", "tab", "enter", "right"] { tab.press(key) }
  expect tab.is_visible("Is block 2 ready to harvest?") and tab.is_visible("Under row 1, vine 2")
}

test "an earlier debrief stays open while another tab walks, and closes if the save is cleared" {
  set_time_limit(120s)
  first = open_save(save_after([:one_fruit]))
  second = open_tab("/")
  click_each(first, ["Walk block 2", "Your record", "Open block 1's debrief"])
  click_each(second, ["Fruit 1", "Call it ready", "Make the call"])
  expect first.is_visible("Earlier debrief for block 1")
  expect first.texts(css("#logbook td:last-child")) == ["Open", "This one"]

  store_save(first, none)
  expect first.texts(css("h2")) == ["Your record"] and first.count(css(".dots")) == 0
  expect first.is_visible("Each block that you call gets a line here, which reopens its debrief.")
  expect first.texts(css("#pool"))
    == [no_verdicts + "You have none yet. A walk is kept as soon as you call it."]
}

fn open_record(plans: [Plan]) -> BrowserTab {
  tab = open_save(save_after(plans))
  tab.click("Your record")
  tab
}

test "as soon as a second walk is called, the pool's habit is shown with its counts and shares" {
  set_time_limit(120s)
  tab = open_save(save_after([:token_foot]))
  tab.click("Walk block 2")
  pick(tab, Plan.token_foot.picks())
  click_each(tab, ["Call it ready", "Your record"])
  expect tab.texts(css("#pool")) == ["This pools your 60 fruit from blocks 1 and 2."]
  expect tab.texts(css(".finding .badge")) == ["Habit", "Within luck", "Within luck", "Within luck"]
  expect zone_rows(tab, ".slope-finding") == [
    "Foot | 2 (3%) | 25% | 15.0",
    "Mid-slope | 38 (63%) | 42% | 25.0",
    "Top | 20 (33%) | 33% | 20.0",
  ]

  expect zone_rows(tab, ".light-finding") == [
    "Deep shade | 22 (37%) | 34% | 20.2",
    "Dappled | 19 (32%) | 36% | 21.4",
    "Full sun | 19 (32%) | 31% | 18.4",
  ]

  expect tab.texts(css(".habit .evidence")) == [
    "A fair count at the foot of the slope is 15.0, and you picked 2 there. "
      + "None of the 1,000 random records strayed as far from the shares.",
  ]

  expect tab.has_text(css(".habit .advice"), "Plan a route over the whole hill")
  expect tab.texts(css("#logbook .badge")) == ["95", "95"]
  expect tab.texts(css("h3"))[0] == "You aren't signed off."
  expect tab.texts(css(".unmet li")) == [
    "You need 5 kept walks, and you have 2.",
    "Your pooled walks show a habit, in slope. The counts and shares are below.",
  ]
}

test "pooled tilts get their own card, with nine zones and no points" {
  set_time_limit(120s)
  tab = open_record([:small_tilts, :fair, :small_tilts, :fair, :fair])
  expect tab.texts(css(".finding .badge")) == List.filled(4, "Within luck")
  expect tab.texts(css(".unmet li"))
    == ["Your pooled walks show a habit, in your leans together. The counts and shares are below."]
  expect tab.texts(css(".tilt-card .badge")) == ["Habit"] and zone_rows(tab, ".tilt-card").size == 9
  expect zone_rows(tab, ".tilt-card")[0] == "Foot | 32 (21%) | 25% | 37.5"
  expect tab.texts(css(".tilt-card .evidence")) == [
    "No single lean is a habit, but together they are. You favored fruit at the top of the slope, "
      + "on the edge of the block and in full sun. 10 of the 1,000 random records tilted as much.",
  ]
}

test "a pooled lean within the slope zones is the one reason given, above its counts and shares" {
  set_time_limit(120s)
  tab = open_record(Plan.mildly_upper.times(5))
  expect tab.texts(css("#logbook .badge")) == List.filled(5, "100")
  expect tab.texts(css("h3"))[0] == "You aren't signed off."
  expect tab.texts(css(".unmet li")) == [
    "Your pooled walks show a habit, in your lean within the slope zones. The counts and shares are below.",
  ]
  expect tab.texts(css(".habit .badge")) == ["Habit"]
  expect zone_rows(tab, ".lean-card") == [
    "Lower vines | 35 (23%) | 42% | 62.5",
    "Middle vines | 30 (20%) | 17% | 25.0",
    "Upper vines | 85 (57%) | 42% | 62.5",
  ]

  expect tab.texts(css(".lean-card .evidence")) == [
    "You favored the upper vines of the slope zones, which are vines 3, 7, 8, 11 and 12. "
      + "None of the 1,000 random records leaned as far.",
  ]
}

test "five walks that favor neither the lower nor the upper vines sign her off" {
  set_time_limit(120s)
  tab = open_record(Plan.even_levels.times(5))
  expect tab.texts(css("#logbook .badge")) == List.filled(5, "100")
  expect tab.texts(css("h3"))[0] == "You're signed off to sample alone."
  expect tab.count(css(".lean-card")) == 0
}

test "walks that passed before a lean was a habit keep their logbook's scores, but don't sign her off" {
  set_time_limit(120s)
  var notebook = after_walks(Plan.lowest_vines.times(5))
  for edit entry in notebook.log { entry.score = 100 }
  tab = open_save(json.encode(notebook))
  for number in 1..=5 {
    tab.click("Your record")
    expect tab.texts(css("h3"))[0] == "You aren't signed off."
    tab.click("Open block {number}'s debrief")
    expect tab.texts(css("#method .big-figure")) == ["75 out of 100, not yet sound"]
    expect tab.texts(css(".lean-card td b")) == ["30", "0", "0"]
    expect tab.has_text(css("#earlier-score"), "the logbook keeps its score of 100.")
    expect tab.texts(css("#logbook .badge")) == List.filled(5, "100")
  }
}

test "on a phone, nothing is cut off from a habit within the slope zones" {
  set_time_limit(120s)
  tab = open_save(save_after([:lowest_vines, :lowest_vines]))
  tab.resize(each(320, 375), 800)
  if each(false, true) { tab.click("Your record") }
  expect_nothing_cut_off(tab, [".lean-card"])
}

test "a zone that the pool leaves out is named" {
  set_time_limit(120s)
  walk = Kept { block_number: 1, stops: [0], picks: Plan.token_foot.picks()[1..11], call: :ready }
  notebook = Notebook { block_number: 3, earlier: [walk, Kept { ..walk, block_number: 2 }] }
  tab = open_save(json.encode(notebook))
  tab.click("Your record")
  evidence = tab.texts(css(".slope-finding.habit .evidence"))[0]
  expect evidence.starts_with(
    "A fair count at the foot of the slope is 5.0, and you picked 0 there."
  )
  expect evidence.ends_with(
    "random records left that zone out. In a pool of 20 or more, that's always a habit."
  )
}

test "the call that signs her off says so, and the next can take it away" {
  set_time_limit(120s)
  tab = open_save(save_after(Plan.token_foot.times(5) + [:fair, :fair]))
  expect tab.texts(css("#sign-off strong")) == ["You aren't signed off."]
  tab.click("Walk block 8")
  pick(tab, Plan.fair.picks())
  tab.click("Call it ready")
  expect tab.texts(css("#sign-off strong")) == ["You're signed off to sample alone."]
  tab.click("See your record")
  expect tab.texts(css("h3"))[0] == "You're signed off to sample alone."
  expect tab.texts(css("#pool")) == ["This pools your 150 fruit from blocks 4, 5, 6, 7 and 8."]
  expect tab.count(css(".unmet")) == 0

  // A walk counts only once it's called.
  click_each(tab, ["Back to block 8", "Walk block 9", "Fruit 8", "Your record"])
  expect tab.texts(css("h3"))[0] == "You're signed off to sample alone."
  click_each(tab, ["Back to your block", "Call it ready", "Make the call"])
  expect tab.texts(css("#sign-off strong")) == ["You aren't signed off."]
  tab.click("See your record")
  expect tab.texts(css(".unmet li")) == ["Your latest walk, on block 9, isn't sound."]
}

test "a doubtful pool is shown with no points, and she's still signed off" {
  set_time_limit(120s)
  tab = open_record([:fair, :small_tilts, :fair, :small_tilts, :fair])
  expect tab.texts(css(".light-finding .badge")) == ["Doubtful"]
  expect tab.has_text(css(".light-finding .evidence"), "there. 19 of the 1,000 random records")
  expect tab.texts(css("h3"))[0] == "You're signed off to sample alone."
}

test "on a phone, nothing is cut off from the record or an earlier debrief" {
  set_time_limit(120s)
  tab = open_record([:small_tilts, :fair, :small_tilts, :fair, :fair])
  tab.resize(each(320, 375), 800)
  expect_nothing_cut_off(tab, [
    ".tilt-card", ".slope-finding", ".edge-finding", ".height-finding", "#logbook",
  ])

  tab.click("Open block 1's debrief")
  expect not tab.overflows_horizontally(css("html"))
  expect tab.bounding_box(css("h2")).y > 0.0
  expect not tab.bounding_box(css("h2")).overlaps(tab.bounding_box(css("#looking-back")))
}

test "with two hundred kept walks, the latest five are pooled and the first still reopens" {
  set_time_limit(120s)
  first = after_walks([:fair])
  var notebook = Notebook { block_number: 201 }
  for block_number in 1..=200 {
    notebook.log.push(Entry { ..first.log[0], block_number })
    notebook.earlier.push(Kept { ..first.kept()[0], block_number })
  }

  // Every move writes the whole save, so its size is what keeps walking and picking quick.
  expect json.encode(notebook).size < 75_000
  tab = open_save(json.encode(notebook))
  click_each(tab, ["Fruit 1", "Your record"])
  expect tab.texts(css("#pool"))
    == ["This pools your 150 fruit from blocks 196, 197, 198, 199 and 200."]
  expect tab.count(css("#logbook tbody tr")) == 25
  click_each(tab, ["Block", "Open block 1's debrief"])
  expect tab.is_visible("Earlier debrief for block 1")
  expect tab.texts(css("#method .big-figure")) == ["100 out of 100, sound"]
}

test "two lazy walks meet no condition, and each factor's card has its own advice" {
  set_time_limit(120s)
  tab = open_tab("/")
  pick(tab, Plan.lazy.picks())
  click_each(tab, ["Call it unready", "Walk block 2"])
  pick(tab, Plan.lazy.picks())
  click_each(tab, ["Call it unready", "Your record"])
  expect tab.texts(css(".unmet li")) == [
    "You need 5 kept walks, and you have 2.",
    "You need 4 sound walks out of 5, and 2 of yours aren't sound.",
    "Your latest walk, on block 2, isn't sound.",
    "Your pooled walks show a habit, in slope, distance from the edge, height and shade. "
      + "The counts and shares are below.",
  ]

  expect tab.texts(css(".finding h4")) == ["Slope", "Distance from the edge", "Height", "Shade"]
  expect tab.texts(css(".finding .advice")) == [
    "Plan a route over the whole hill before you pick, and ration the tray along it.",
    "Each ring holds about a third of the crop, so choose rows that take you through all three.",
    "Decide the height before you look up. A third of the crop needs the ladder.",
    "Choose a place on the vine first, and take what hangs there, in sun or in shade.",
  ]
}

test "a pool of a full tray and a small one has its levels' fair counts for all 40 fruit" {
  set_time_limit(120s)
  tab = open_save(save_after([:lowest_vines]))
  tab.click("Walk block 2")
  pick(tab, Plan.even_levels.picks()[..10])
  click_each(tab, ["Call it ready", "Make the call", "Your record"])
  expect tab.texts(css(".walks li")) == ["Block 1: 75, not sound", "Block 2: 50, not sound"]
  expect tab.texts(css(".habit h4")) == ["Within the slope zones"]
  expect tab.has_text(css(".lean-card .evidence"), "You favored the lower vines")
  expect zone_rows(tab, ".lean-card") == [
    "Lower vines | 34 (85%) | 42% | 16.7",
    "Middle vines | 1 (3%) | 17% | 6.7",
    "Upper vines | 5 (13%) | 42% | 16.7",
  ]
}
