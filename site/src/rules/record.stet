// Her habits across blocks, which one tray is too small to show, and whether she's signed off.
import ./balance
import ./census { Comparison }
import ./crop { Crop }
import ./debrief { Debrief }
import ./habits { Habits }
import ./kept { Kept }
import ./lean { lean_of_census }
import ./method { Method }
import ./tilt
import ./zones { Factor }

pub const pool_size = 5
pub const fewest_to_judge = 2
pub const enough_sound = 4

// This is all that the record knows of a walk, so it has neither a reading nor a call to go by.
pub data Pooled { block_number: Int, method: Method }

pub type Record {
  // The latest is last.
  pub readonly walks: List<Pooled>,
  pub readonly habits: Habits?,
}
  claim @walks.size <= 5 and (@habits is none) == (@walks.size < 2)

pub fn Record.new(kept: [Kept]) -> Record {
  // Her latest five are pooled, each with the method and the random samples of its own debrief.
  spec skipped = max(0, kept.size - 5)
  claim result.walks.size == kept.size - skipped
  claim every i, walk in result.walks {
    walk.block_number == kept[skipped + i].block_number
      and identical(walk.method, kept[skipped + i].debrief().method)
  }

  claim if result.habits is some(habits) { identical(habits, Habits(pool_of(result.walks))) }

  latest = kept[max(0, kept.size - pool_size)..]
  judge(latest.map(walk => Pooled { block_number: walk.block_number, method: walk.method() }))
}

fn judge(walks: [Pooled]) -> Record {
  require walks.size <= pool_size

  if walks.size < fewest_to_judge { return Record { walks, habits: none } }
  Record { walks, habits: Habits(pool_of(walks)) }
}

fn pool_of(walks: [Pooled]) -> Comparison {
  claim identical(result, census.pool(walks.map(walk => walk.method.comparison)))

  census.pool(walks.map(walk => walk.method.comparison))
}

pub fn Record.sound_count(self) -> Size { @walks.count(walk => walk.method.is_sound()) }

pub type Unmet = too_few_walks | too_few_sound | latest_not_sound | habit

// Every condition of being signed off that she hasn't met.
pub fn Record.unmet(self) -> List<Unmet> {
  claim result.has(:too_few_walks) == (@walks.size < 5)
  claim result.has(:too_few_sound) == (@walks.size - @sound_count() >= 2)
  claim result.has(:latest_not_sound)
    == (@walks.last() is some(latest) and latest.method.score() < 80)
  claim result.has(:habit) == (@habits is some(habits) and habits.has_habit())

  var unmet = List<Unmet>()
  if @walks.size < pool_size { unmet.push(:too_few_walks) }

  // The walks that she has yet to take may all be sound, so they aren't held against her twice.
  if @walks.size - @sound_count() > pool_size - enough_sound { unmet.push(:too_few_sound) }
  if @walks.last() is some(latest) and not latest.method.is_sound() {
    unmet.push(:latest_not_sound)
  }

  if @habits is some(habits) and habits.has_habit() { unmet.push(:habit) }
  unmet
}

pub fn Record.is_signed_off(self) -> Bool {
  claim result
    == (@walks.size == 5
      and @walks.count(walk => walk.method.score() >= 80) >= 4
      and @walks[4].method.score() >= 80
      and @habits is some(habits)
      and not habits.has_habit())

  @unmet().is_empty()
}

// Nobody is signed off whose pooled walks show a habit, however well each one scored.
pub proof fn a_pooled_habit_stops_her(kept: [Kept], factor: Factor) {
  claim if Record(kept) returns record and record.is_signed_off() returns true {
    if pool_of(record.walks) returns pool and Habits(pool) returns _ {
      balance.examine(pool, factor).verdict() != :habit and tilt.count_as_tilted(pool) > 10
    }
  }

  prove Factor.all[Int(factor)] == factor
}

// Nor is anyone whose pool leans further within the slope zones than every random record.
pub proof fn a_pooled_lean_stops_her(kept: [Kept]) {
  claim if Record(kept) returns record and record.is_signed_off() returns true {
    if pool_of(record.walks) returns pool and Habits(pool) returns _ {
      any other in pool.random { lean_of_census(other) >= lean_of_census(pool.own) }
    }
  }
}

// Trainees who made the same picks on the same blocks have the same record, whatever they called.
pub proof fn calls_do_not_count(one: [Kept], other: [Kept]) {
  require one.size == other.size
  require every i, walk in one {
    walk.block_number == other[i].block_number and walk.picks == other[i].picks
  }

  require every walk in one { walk.debrief() returns _ }
  require every walk in other { walk.debrief() returns _ }
  claim if Record(one) returns hers and Record(other) returns theirs { identical(hers, theirs) }
}

// She'd be signed off just the same if each pooled block had other sugar under the same leaves.
pub proof fn sugar_does_not_count(kept: [Kept], crops: [Crop], regrown: [Pooled]) {
  require kept.size == 5 and crops.size == 5 and regrown.size == 5
  require every i, walk in kept {
    walk.debrief() returns _
      and Debrief(walk.block_number, crops[i], walk.picks, walk.call) returns _
  }

  require every i, walk in kept {
    identical(crops[i].canopy, walk.debrief().crop.canopy)
      and regrown[i].block_number == walk.block_number
      and identical(
        regrown[i].method,
        Debrief(walk.block_number, crops[i], walk.picks, walk.call).method,
      )
  }

  claim if Record(kept) returns record and judge(regrown) returns other { identical(other, record) }

  prove if Record(kept) returns record { identical(record.walks, regrown) }
}
