import test_tabs { BrowserTab, css, open_blank_tab, wait }
import ./helpers { click_each, is_in_sight }

with test_tabs

fn first_visit(width: Int, height: Int) -> BrowserTab {
  tab = open_blank_tab()
  tab.resize(width, height)
  tab.visit("/")
  wait(1s)
  tab
}

fn is_unscrolled(tab: BrowserTab) -> Bool { tab.bounding_box(css("#masthead")).y == 0.0 }

test "on a phone, a first visit opens at the task and the clock, and the arrow keys walk" {
  set_time_limit(120s)
  (width, height) = each((390, 664), (360, 640))
  tab = first_visit(width, height)
  expect is_unscrolled(tab)
  for target in [
    "How it works",
    css("h2", text: "Is block 1 ready to harvest?"),
    css("#time-left"),
  ] {
    expect is_in_sight(tab, target, height)
  }

  tab.press("right")
  expect tab.is_visible("Under row 1, vine 2") and is_unscrolled(tab)
}

test "in any window, every screen opens at the top, whether it's loaded or led to" {
  set_time_limit(120s)
  (width, height) = each((320, 480), (568, 260), (844, 390), (768, 1024), (1366, 500))
  tab = first_visit(width, height)
  expect is_unscrolled(tab)
  routes: List<List<Str>> = [
    ["Your record"],
    ["Back to your block"],
    ["Fruit 1", "Call it ready", "Make the call"],
    ["Walk the next block"],
    ["Your record", "Open block 1's debrief"],
  ]

  for targets in routes {
    click_each(tab, targets)
    wait(1s)
    expect is_unscrolled(tab)

    another = first_visit(width, height)
    expect is_unscrolled(another)
    another.close()
  }
}
