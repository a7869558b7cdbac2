// The figures here were worked out separately, from a list of block 1's fruit and random samples.
import test_tabs { BrowserTab, css, open_tab, wait }
import ../helpers { click_each, pick }
import ../rules/walks { Plan }

with test_tabs

fn lazy_debrief() -> BrowserTab {
  tab = open_tab("/")
  pick(tab, Plan.lazy.picks())
  tab.click("Call it unready")
  tab
}

test "a right call earns a lazy method nothing" {
  tab = lazy_debrief()
  expect tab.texts(css("h2")) == ["The right call, from a sample you couldn't trust."]
  expect tab.texts(css(".big-figure"))
    == ["0 out of 100, not yet sound", "Right You said unready, and it was unready"]
  expect tab.texts(css("#method dd")) == ["−100", "nothing off", "−20"]
  expect tab.texts(css("#call dd")) == ["5.70 °Brix", "5.98 °Brix", "6.20 °Brix"]
  expect tab.is_visible("The fruit stays on the vine to sweeten, as it should.")
}

test "there's time for a fair sample, and a wrong call costs its method nothing" {
  set_time_limit(120s)
  tab = open_tab("/")
  pick(tab, Plan.three_rows.picks())
  tab.click("Call it ready")
  expect tab.texts(css(".big-figure"))
    == ["100 out of 100, sound", "Wrong You said ready, and it was unready"]
  expect tab.texts(css(".finding .badge")) == List.filled(4, "Within luck")
  expect tab.is_visible("A shipment leaves that will reach the shops hard and sour.")
}

test "the whole crop is revealed, with the readings that the walk gave" {
  set_time_limit(120s)
  tab = open_tab("/")
  pick(tab, Plan.lazy.picks())
  tray = tab.texts(css(".reading"))
  expect tab.count(css(".dots")) == 0
  tab.click("Call it unready")

  dots = List.filled_by(
    8,
    band => (tab.attribute(css(".dots.band-{band}"), "d") else "").bytes.count(byte => byte == 'M'),
  )
  expect dots == [150, 287, 417, 519, 458, 281, 131, 61]
  for i, readings in tray.chunks(6) {
    tab.click("Row 1, vine {i + 1}")
    expect tab.texts(css(".cut-fruit.picked")) == readings and tab.count(css(".cut-fruit")) == 24
  }
}

test "on the next block too, a fruit reads the same after a reload and in the debrief" {
  set_time_limit(120s)
  tab = open_tab("/")
  click_each(tab, ["Fruit 2", "Call it ready", "Make the call", "Walk block 2"])
  click_each(tab, ["Fruit 18", "Fruit 2"])
  tray = tab.texts(css(".reading"))
  average = tab.texts(css("#average"))[0]

  // Those are block 1's readings for the same two places.
  expect tray.size == 2 and tray != ["6.8", "5.3"]
  tab.reload()
  expect tab.texts(css(".reading")) == tray and tab.texts(css(".cut-fruit")) == tray.reversed()
  click_each(tab, ["Call it ready", "Make the call"])
  expect tab.texts(css(".cut-fruit.picked")) == tray.reversed()
  expect tab.texts(css("#call dd"))[0] == "{average} °Brix"
}

fn ringed_by_color(tab: BrowserTab) -> List<Int> {
  List.filled_by(8, band => tab.count(css(".marked.band-{band}")))
}

test "a random sample can be shown in place of her own" {
  tab = lazy_debrief()
  expect ringed_by_color(tab) == [3, 5, 7, 10, 4, 1, 0, 0]
  tab.click("Show a random sample")
  expect tab.is_visible("Random sample 1 averages 6.05")
  expect ringed_by_color(tab) == [2, 2, 7, 7, 5, 3, 2, 2]
  expect tab.count(css(".marked")) == 30 and tab.count(css(".route")) == 0
  tab.click("Show another")
  expect tab.is_visible("Random sample 2 averages 5.84")
  tab.click("Show your picks")
  expect tab.is_visible("Your sample averages 5.70") and tab.count(css(".route")) == 1
}

test "the chart puts her average among those of the random samples" {
  set_time_limit(120s)
  tab = lazy_debrief()
  expect tab.texts(css(".facts p")) == [
    "You read 0.28 too low. 23 of the 1,000 random samples missed by as much.",
    "How far can 30 fruit be trusted? 964 of the 1,000 random samples point to the right call.",
  ]

  // The averages run from 5.65 to 6.38, so the scale is from 5.60 to 6.60, in bars of 0.02.
  expect tab.texts(css(".tick")) == ["5.80", "6.00", "6.20", "6.40"]
  expect tab.texts(css(".landmark")) == ["Ready from 6.20", "Whole crop 5.98", "You 5.70"]
  expect tab.attribute(css(".landmark.own"), "style") == "left: 10%;"
  expect tab.attribute(css(".landmark.truth"), "style") == "left: 38%;"
  expect tab.count(css(".column")) == 50 and tab.count(css(".column.ready")) == 20
  expect tab.attribute(css(".column:nth-child(20)"), "data-tip") == "84 samples"
  expect tab.attribute(css(".column:nth-child(20)"), "style")?.contains("height: 100%") == true
}

test "a sample that matches the crop's average isn't said to have missed it" {
  tab = open_tab("/")
  for place in 4..=8 { tab.click("Fruit {place}") }
  click_each(tab, ["Call it unready", "Make the call"])
  expect tab.texts(css("#call dd"))[..2] == ["5.98 °Brix", "5.98 °Brix"]
  expect tab.texts(css(".facts p"))[0] == "You matched the crop's average."
}

test "the keyboard can read each bar of the chart, and then leave it" {
  set_time_limit(120s)
  tab = lazy_debrief()
  tab.press_in(css("#field"), "tab")
  wait(1s)
  expect tab.texts(css("[role=tooltip]")) == ["84 samples"]

  // That was the tallest bar, which is the twentieth. The keys stop at either end.
  for _ in 0..20 { tab.press("left") }
  expect tab.is_focused(css(".column:nth-child(1)"))

  // A key that goes nowhere hides a tooltip until the focus comes back.
  for key in ["right", "left"] { tab.press(key) }
  var total = 0
  for _ in 0..50 {
    wait(1s)
    total += tab.texts(css("[role=tooltip]"))[0].cut(' ').0.to_int() else panic("no count")
    tab.press("right")
  }

  expect total == 1000 and tab.is_focused(css(".column:nth-child(50)"))
  tab.press("shift+tab")
  expect tab.is_focused(css("#field"))
}
