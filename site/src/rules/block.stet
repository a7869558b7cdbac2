// The plan of an orchard block. Its rows run up a hill, with one vine in each bay.

pub const row_count = 8
pub const bay_count = 12
pub const fruit_per_vine = 24
pub const fruit_count = row_count * bay_count * fruit_per_vine

pub type Row = Int where 0 <= it < row_count

// Bay 0 is at the foot of the hill.
pub type Bay = Int where 0 <= it < bay_count

// A fruit is known by its number. They're counted vine by vine, from the lowest on each.
pub type Fruit = Int where 0 <= it < fruit_count

pub data Vine { row: Row, bay: Bay }

pub const gate = Vine { row: 0, bay: 0 }

pub fn all_vines() -> List<Vine> {
  var vines = List<Vine>()
  for row in 0..row_count {
    for bay in 0..bay_count { vines.push(Vine { row, bay }) }
  }

  vines
}

pub fn all_fruit() -> List<Fruit> {
  claim result.size == fruit_count
  claim every i in 0..fruit_count { result[i] == i }

  var all = List<Fruit>()
  for fruit in 0..fruit_count { all.push(fruit) }
  all
}

pub fn vine_of(fruit: Fruit) -> Vine {
  claim result.number() * fruit_per_vine + place_on_vine(fruit) == fruit

  number = fruit / fruit_per_vine
  Vine { row: number / bay_count, bay: number % bay_count }
}

pub fn place_on_vine(fruit: Fruit) -> Int { fruit % fruit_per_vine }

pub fn Vine.number(self) -> Int { @row * bay_count + @bay }

pub fn Vine.name(self) -> Text { "Row {@row + 1}, vine {@bay + 1}" }

pub fn Vine.fruit(self) -> List<Fruit> {
  // Every fruit hangs in its own place on its own vine, so none is hidden or offered twice.
  claim result.size == fruit_per_vine
  claim every place, fruit in result { vine_of(fruit) == self and place_on_vine(fruit) == place }

  var hanging = List<Fruit>()
  for place in 0..fruit_per_vine { hanging.push(@number() * fruit_per_vine + place) }
  hanging
}

// How many vines stand between this one and the nearest side of the block.
pub fn Vine.distance_from_edge(self) -> Int {
  min(min(@row, row_count - 1 - @row), min(@bay, bay_count - 1 - @bay))
}

pub type Direction = uphill | downhill | next_row | previous_row

// Returns none at the side of the block.
pub fn Vine.neighbor(self, direction: Direction) -> Vine? {
  match direction {
    :uphill => Vine { ..self, bay: try Bay.of(@bay + 1) }
    :downhill => Vine { ..self, bay: try Bay.of(@bay - 1) }
    :next_row => Vine { ..self, row: try Row.of(@row + 1) }
    :previous_row => Vine { ..self, row: try Row.of(@row - 1) }
  }
}
