import ./balance { Finding }
import ./block
import ./walks { Plan, after_walks }

fn record_after(plans: [Plan]) -> Record { Record(after_walks(plans).kept()) }

fn habits_in(record: Record) -> Habits { record.habits else panic("there are no verdicts") }

fn counts(finding: Finding) -> List<Int> { finding.tallies.map(tally => tally.picked) }

fn fair_counts(finding: Finding) -> List<Text> {
  finding.tallies.map(tally => tally.fair_count().to_fixed(1))
}

fn as_lopsided(record: Record) -> List<Size> {
  habits_in(record).findings.map(finding => finding.as_lopsided)
}

fn verdicts(record: Record) -> List<Str> {
  habits_in(record).findings.map(finding => finding.verdict().name)
}

fn scores(record: Record) -> List<Int> { record.walks.map(walk => walk.method.score()) }

fn blocks(record: Record) -> List<Int> { record.walks.map(walk => walk.block_number) }

test "a token fruit from the foot passes each block, and is a habit over two" {
  expect record_after([]).habits is none and record_after([:token_foot]).habits is none
  record = record_after([:token_foot, :token_foot])
  [slope, _, _, shade] = habits_in(record).findings else panic("there are four factors")
  expect scores(record) == [95, 95]
  expect counts(slope) == [2, 38, 20] and fair_counts(slope) == ["15.0", "25.0", "20.0"]
  expect counts(shade) == [22, 19, 19] and fair_counts(shade) == ["20.2", "21.4", "18.4"]
  expect as_lopsided(record) == [0, 526, 938, 816]
  expect verdicts(record) == ["habit", "luck", "luck", "luck"]
}

test "a habit leaves the pool as fair walks take the place of earlier ones" {
  before = record_after(Plan.token_foot.times(5) + [:fair, :fair])
  expect blocks(before) == [3, 4, 5, 6, 7] and counts(habits_in(before).findings[0]) == [19, 81, 50]
  expect as_lopsided(before)[0] == 2 and verdicts(before)[0] == "habit"

  notebook = after_walks(Plan.token_foot.times(5) + [:fair, :fair, :fair])
  after = Record(notebook.kept())
  expect blocks(after) == [4, 5, 6, 7, 8] and counts(habits_in(after).findings[0]) == [26, 74, 50]
  expect as_lopsided(after)[0] == 103 and verdicts(after)[0] == "luck"
  expect notebook.log.all(entry => entry.score >= 80)
}

test "pooled tilts add up to a habit when exactly 10 random records tilted as much" {
  record = record_after([:small_tilts, :fair, :small_tilts, :fair, :fair])
  expect scores(record) == [75, 100, 100, 100, 100] and as_lopsided(record) == [361, 90, 815, 311]
  expect habits_in(record).as_tilted == 10 and habits_in(record).has_tilt_habit()
}

test "a walk of one fruit is pooled like any other" {
  record = record_after([:fair, :fair, :fair, :fair, :one_fruit])
  slope = habits_in(record).findings[0]
  expect scores(record)[4] == 14 and slope.sample_size() == 121 and counts(slope) == [33, 48, 40]
  expect as_lopsided(record) == [843, 983, 776, 429]
}

// Every fruit is from mid-slope or the top of the first row.
fn above_the_foot(block_number: Int, size: Size) -> Kept {
  picks = block.all_fruit()[72..288].filter(fruit => fruit % 21 == 0)[..size]
  Kept { block_number, stops: [], picks, call: :ready }
}

test "an empty zone is a habit from 20 pooled fruit on, though no tray has that many" {
  nineteen = Record([above_the_foot(1, 10), above_the_foot(2, 9)])
  expect habits_in(nineteen).findings[0].left_out() is none
  twenty = Record([above_the_foot(1, 10), above_the_foot(2, 10)])
  expect habits_in(twenty).findings[0].left_out()?.part == :foot and verdicts(twenty)[0] == "habit"
}

fn unmet_after(plans: [Plan]) -> List<Unmet> {
  record = record_after(plans)
  expect Record(after_walks(plans, call: :ready).kept()).unmet() == record.unmet()
  expect record.is_signed_off() == record.unmet().is_empty()
  record.unmet()
}

test unmet_after {
  []                                        => [:too_few_walks]
  [:one_fruit]                              => [:too_few_walks, :latest_not_sound]
  [:token_foot, :token_foot]                => [:too_few_walks, :habit]
  [:small_tilts, :fair]                     => [:too_few_walks]
  [:fair, :fair, :fair, :fair]              => [:too_few_walks]
  [:one_fruit, :one_fruit, :fair]           => [:too_few_walks, :too_few_sound]
  Plan.token_foot.times(3) + [:one_fruit, :one_fruit] => [:too_few_sound, :latest_not_sound, :habit]
  Plan.token_foot.times(5) + [:fair, :fair] => [:habit]
  Plan.token_foot.times(5) + [:fair, :fair, :fair] => []
  [:small_tilts, :fair, :small_tilts, :fair, :fair] => [:habit]
  [:fair, :fair, :fair, :fair, :one_fruit]  => [:latest_not_sound]
  [:fair, :fair, :fair, :fair, :one_fruit, :fair] => []
  Plan.lowest_vines.times(5)                => [:too_few_sound, :latest_not_sound, :habit]
}

test "a doubt and one unsound walk don't stop her, but two unsound walks do" {
  doubted = record_after([:fair, :small_tilts, :fair, :small_tilts, :fair])
  expect scores(doubted) == [100, 100, 100, 75, 100] and doubted.is_signed_off()
  expect verdicts(doubted)[3] == "doubtful" and as_lopsided(doubted)[3] == 19

  unsound = record_after([:small_tilts, :fair, :fair, :small_tilts, :fair])
  expect scores(unsound) == [75, 100, 100, 75, 100] and habits_in(unsound).as_tilted == 30
  expect unsound.unmet() == [:too_few_sound]
}

test "a lean within the slope zones that passes on each block stops her when it's pooled" {
  record = record_after(Plan.mildly_upper.times(5))
  lean = habits_in(record).lean
  expect scores(record) == [100, 100, 100, 100, 100]
  expect lean.tallies().map(tally => tally.picked) == [35, 30, 85] and lean.as_far == 0
  expect lean.tallies().map(tally => tally.fair_count()) == [62.5, 25.0, 62.5]
  expect habits_in(record).has_lean_habit() and record.unmet() == [:habit]

  even = record_after(Plan.even_levels.times(5))
  expect scores(even) == [100, 100, 100, 100, 100] and even.is_signed_off()
}

test "opposite leans cancel in the pool, where counts are added and leans aren't" {
  lean = habits_in(record_after([:lowest_vines, :upper_vines])).lean
  expect lean.tallies().map(tally => tally.picked) == [33, 7, 20] and lean.as_far > 0
}
