test "an average that's exactly on the mark is ready, and one just under it prints as under" {
  on_the_mark = Average { total: 1860, count: 30 }
  just_under = Average { total: 1859, count: 30 }
  expect on_the_mark.is_ready() and on_the_mark.text() == "6.20"
  expect not just_under.is_ready() and just_under.text() == "6.19"
}

test "misses are compared on both sides of the truth, and a tie counts" {
  truth = Average { total: 600, count: 10 }
  two_over = Average { total: 186, count: 3 }
  expect Average { total: 116, count: 2 }.misses_as_far(two_over, truth)
  expect not Average { total: 117, count: 2 }.misses_as_far(two_over, truth)
  expect Average { total: 63, count: 1 }.misses_as_far(two_over, truth)
}

expect reading_text(60) == "6.0" and reading_text(107) == "10.7"
