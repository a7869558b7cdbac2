// Where a vine stands within its slope zone. Sugar changes all the way up the hill, so a sample can
// give each zone its share and still be biased.
import ./block { Bay, Fruit, bay_count }

pub table Level | label: Str {
  lower         | "Lower vines"
  middle        | "Middle vines"
  upper         | "Upper vines"
}

table level_of(bay: Bay) -> Level {
  0 or 3 or 4 or 8 or 9 => :lower
  1 or 5                => :middle
  else                  => :upper
}

// Its vines in each row, counted from 1 as on the page.
pub fn Level.vine_numbers(self) -> List<Int> {
  claim every number in 1..=12 { result.has(number) == is_on_plan(number, self) }

  var numbers = List<Int>()
  for bay in 0..bay_count {
    if level_of(bay) == self { numbers.push(bay + 1) }
  }

  numbers
}

pub fn Level.has(self, fruit: Fruit) -> Bool {
  claim result == is_on_plan(fruit / 24 % 12 + 1, self)

  level_of(block.vine_of(fruit).bay) == self
}

// Where README.md puts each level.
spec fn is_on_plan(vine: Int, level: Level) -> Bool {
  match level {
    :lower => vine is 1 | 4 | 5 | 9 | 10
    :middle => vine is 2 | 6
    :upper => vine is 3 | 7 | 8 | 11 | 12
  }
}

pub fn Level.fruit(self) -> List<Fruit> { block.all_fruit().filter(fruit => @has(fruit)) }

pub fn Level.count_in(self, sample: [Fruit]) -> Size { sample.count(fruit => @has(fruit)) }

// Every fruit is at just one level.
pub proof fn counts_add_up(sample: [Fruit]) {
  claim Level.lower.count_in(sample) + Level.middle.count_in(sample) + Level.upper.count_in(sample)
    == sample.size
}

expect Level.all.map(level => level.vine_numbers()) == [[1, 4, 5, 9, 10], [2, 6], [3, 7, 8, 11, 12]]
expect Level.all.map(level => level.fruit().size) == [960, 384, 960]
