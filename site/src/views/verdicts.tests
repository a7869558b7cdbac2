import test_tabs { css, open_tab }
import ../helpers { after_picking, click_each }
import ../rules/walks { Plan }

with test_tabs

test "a right call against her own sample is said to be one" {
  set_time_limit(120s)
  tab = open_tab("/")
  expect tab.texts(css("#prompt")) == ["Pick a fruit to test it"]
  tab.click("Fruit 18")
  expect tab.texts(css("#prompt")) == ["When you've seen enough"]
  click_each(tab, ["Call it unready", "Make the call"])
  expect tab.texts(css("h2")) == ["The right call, but against your own sample."]
  expect tab.texts(css("#method .big-figure")) == ["14 out of 100, not yet sound"]
  expect tab.texts(css(".facts b"))[0] == "You read 0.82 too high."
}

test "a sound sample of a ready block scores the same, whether or not she follows it" {
  set_time_limit(120s)
  (call, title, outcome) = each(
    (
      "Call it unready",
      "Your sample had the answer, and you called against it.",
      "The grower misses a sailing with a crop that was fit to go.",
    ),
    (
      "Call it ready",
      "A sound sample, and the right call.",
      "The pickers go in, and the fruit will ripen well.",
    ),
  )
  tab = after_picking(2, Plan.even_levels.picks())
  tab.click(call)
  expect tab.texts(css("#call dd"))[..2] == ["6.45 °Brix", "6.46 °Brix"]
  expect tab.texts(css("#method .big-figure")) == ["100 out of 100, sound"]
  expect tab.texts(css("h2")) == [title] and tab.is_visible(outcome)
}

test "a sound sample that's exactly on the mark, of a crop that's under it, is bad luck" {
  set_time_limit(120s)
  tab = after_picking(53, Plan.fair.picks())
  expect tab.texts(css("#time-left, #prompt")) == ["7 min", "Your tray is full"]
  tab.click("Call it ready")
  expect tab.texts(css("#call dd"))[..2] == ["6.20 °Brix", "6.08 °Brix"]
  expect tab.texts(css("#method .big-figure")) == ["100 out of 100, sound"]
  expect tab.texts(css("h2")) == ["A sound sample, and bad luck."]
}
