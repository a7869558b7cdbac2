// A walk that's been called, with all that its debrief needs.
import ./block { Fruit, Vine, bay_count, row_count }
import ./crop { Crop }
import ./debrief { Debrief }
import ./lottery
import ./method { Method, assess }
import ./walk { Call, Walk, tray_size }

// Every move saves every kept walk again, so a stop is saved as one number to keep that quick.
type VineNumber = Int where 0 <= it < row_count * bay_count

pub data Kept { block_number: Int, stops: List<VineNumber>, picks: List<Fruit>, call: Call }
  where 1 <= picks.size <= tray_size and has_no_repeats(picks)

fn has_no_repeats(picks: [Fruit]) -> Bool {
  every later in 0..picks.size {
    every earlier in 0..later { picks[earlier] != picks[later] }
  }
}

// Returns none until she has called.
pub fn keep(block_number: Int, walk: Walk) -> Kept? {
  claim result?.call == walk.call
  claim if result is some(kept) {
    kept.block_number == block_number and kept.picks == walk.picks and kept.route() == walk.stops
  }

  call = try walk.call
  Kept { block_number, stops: walk.stops.map(vine => vine.number()), picks: walk.picks, call }
}

pub fn Kept.route(self) -> List<Vine> {
  @stops.map(number => Vine { row: number / bay_count, bay: number % bay_count })
}

pub fn Kept.debrief(self) -> Debrief {
  Debrief(@block_number, Crop.grow(@block_number), @picks, @call)
}

// Its method by today's rules, without the rest of its debrief.
pub fn Kept.method(self) -> Method {
  claim identical(result, @debrief().method)

  assess(Crop.grow(@block_number).canopy, @picks, lottery.draw_samples(@block_number, @picks.size))
}
