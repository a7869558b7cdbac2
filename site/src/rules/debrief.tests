import ./walks { Plan }

fn debrief_of(picks: [Fruit], call: Call) -> Debrief { Debrief(1, Crop.grow(1), picks, call) }

test "a lazy sample scores nothing, even though its call is right" {
  debrief = debrief_of(Plan.lazy.picks(), :unready)
  expect debrief.method.habits.findings.all(finding => finding.verdict() == :habit)
  expect debrief.method.off_for_zones() == 100 and debrief.method.off_for_spread() == 20
  expect debrief.method.score() == 0 and debrief.is_call_right()
  expect debrief.outcome() == :lucky
  expect debrief_of(Plan.lazy.picks(), :ready).outcome() == :ignored_sample
}

test "a random sample that happens to mislead is still sound" {
  crop = Crop.grow(1)
  picks = lottery.draw_samples(1, 30)
      .first_where(sample => sample.sum(fruit => crop.reading(fruit)) == 1860)
    else panic("no sample is on the mark")
  expect debrief_of(picks, :ready).outcome() == :unlucky
  expect debrief_of(picks, :unready).outcome() == :lucky_guess
}

test "one fruit shows no habit, and fails for being one fruit" {
  method = debrief_of([0], :ready).method
  expect method.off_for_zones() == 0 and method.score() == 100 - 29 * 2 - 14 * 2
}

test "the random samples are counted against the whole crop's average" {
  averages = [570, 580, 610, 620, 650].map(total => Average { total, count: 10 })
  debrief = Debrief {
    ..debrief_of([0], :ready),
    crop_average: Average { total: 6000, count: 100 },
    own_average: Average { total: 630, count: 10 },
    random_averages: averages,
  }

  expect debrief.right_by_lot() == 3 and debrief.as_far_off() == 2
  expect debrief.miss_in_hundredths() == 30 and debrief.outcome() == :misled
}

fn method_on(number: Int, picks: [Fruit]) -> Method {
  Debrief(number, Crop.grow(number), picks, :unready).method
}

// Her score, and whether she has a habit within the slope zones.
fn judged(plan: Plan, number: Int) -> (Int, Bool) {
  method = method_on(number, plan.picks())
  (method.score(), method.habits.has_lean_habit())
}

test judged {
  :lowest_vines, 4      => (75, true)
  :lowest_but_no_top, 1 => (75, false)
  :upper_vines, 1       => (100, false)
  :upper_vines, 3       => (75, true)
}

test "keeping to the lowest vine of each slope zone is never put down to bad luck" {
  set_time_limit(120s)
  expect not method_on(each(1..=40), Plan.lowest_vines.picks()).is_sound()
}

test "a lean within the slope zones costs 25 in a small tray too, on top of all else" {
  // These 14 fruit are from 8 vines, and are doubtful by slope.
  method = method_on(1, Plan.lowest_vines.picks()[..14])
  expect method.habits.has_lean_habit() and method.off_for_zones() == 25 + 5
  expect method.score() == 100 - 30 - 16 * 2 - 7 * 2
}

test "a lean within the slope zones never adds to a tilt habit" {
  // Each pick is moved to the nearest upper vine of its zone. They're then doubtful in one factor.
  upper_of = [3, 3, 3, 7, 7, 7, 7, 8, 11, 11, 11, 12]
  picks = Plan.small_tilts.picks()
    .map(fruit => Fruit(fruit + 24 * (upper_of[fruit / 24 % 12] - 1 - fruit / 24 % 12)))
  method = method_on(3, picks)
  expect method.habits.lean.as_far == 0 and method.habits.has_tilt_habit()
  expect not method.habits.has_lean_habit() and method.score() == 100 - 25 - 5
}
