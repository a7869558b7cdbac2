import test_tabs { css, open_tab, wait }
import ../helpers { is_in_sight }

with test_tabs

test "the briefing opens at its title, even after she has read to its end" {
  set_time_limit(120s)
  (width, height) = each((390, 664), (1366, 650))
  tab = open_tab("/")
  tab.resize(width, height)
  for _ in 0..2 {
    tab.click("How it works")
    wait(1s)
    expect is_in_sight(tab, css("dialog h2"), height)
    tab.scroll_by(css("dialog"), 0.0, 2000.0)
    wait(1s)
    expect is_in_sight(tab, "Back to the orchard", height)
    expect not is_in_sight(tab, css("dialog h2"), height)
    tab.click("Back to the orchard")
    wait(1s)
  }
}

test "in any window, each dialog opens with its title in sight" {
  set_time_limit(120s)
  tab = open_tab("/")
  tab.set_reduced_motion(true)
  tab.click("Fruit 1")
  opener = each("How it works", "Call it ready")
  for (width, height) in [(320, 480), (568, 260), (844, 390), (768, 1024), (1280, 720)] {
    tab.resize(width, height)
    tab.press_in(opener, "enter")
    expect is_in_sight(tab, css("dialog h2"), height)
    tab.press("escape")
  }
}
