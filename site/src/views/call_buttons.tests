import test_tabs { css, open_tab }

with test_tabs

const tray_changed =
  "Your tray changed in another tab, so no call was made. Check it, and call again."

test "no call is made if another tab picks while the question is open, and she can call again" {
  (first, second) = (open_tab("/"), open_tab("/"))
  for target in ["Fruit 1", "Call it ready"] { first.click(target) }
  second.click("Fruit 2")
  expect first.is_visible("Call it ready on 1 of 30 fruit?")
  first.click("Make the call")
  expect first.is_visible("Is block 1 ready to harvest?") and first.is_visible(tray_changed)
  expect first.stored(:local, "notebook")
    == `{"block_number":1,"moves":[{"pick":0},{"pick":1}],"log":[]}`

  first.click("Call it ready")
  expect first.is_visible("Call it ready on 2 of 30 fruit?")
  first.click("Make the call")
  expect first.texts(css("#logbook td"))[..2] == ["1", "2"]
}

test "the call is made if another tab only walks while the question is open" {
  (first, second) = (open_tab("/"), open_tab("/"))
  for target in ["Fruit 1", "Call it ready"] { first.click(target) }
  second.click("Row 1, vine 2")
  first.click("Make the call")
  expect first.texts(css("#logbook td")) == ["1", "1", "14", "Ready, wrong"]
  expect first.count(css(".toast")) == 0
}
