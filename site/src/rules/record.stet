// Her habits across blocks, which one tray is too small to show.
import ./census
import ./habits { Habits }
import ./kept { Kept }
import ./method { Method }

pub const pool_size = 5
pub const fewest_to_judge = 2

// This is all that the record knows of a walk, so it has neither a reading nor a call to go by.
pub data Pooled { block_number: Int, method: Method }

pub type Record {
  // The latest is last.
  pub readonly walks: List<Pooled>,
  pub readonly habits: Habits?,
}
  claim @walks.size <= 5 and (@habits is none) == (@walks.size < 2)

pub fn Record.new(kept: [Kept]) -> Record {
  // Her latest five are pooled, each with the method and the random samples of its own debrief.
  spec skipped = max(0, kept.size - 5)
  claim result.walks.size == kept.size - skipped
  claim every i, walk in result.walks {
    walk.block_number == kept[skipped + i].block_number
      and identical(walk.method, kept[skipped + i].debrief().method)
  }

  claim if result.habits is some(habits) {
    identical(habits, Habits(census.pool(result.walks.map(walk => walk.method.comparison))))
  }

  latest = kept[max(0, kept.size - pool_size)..]
  pool(latest.map(walk => Pooled { block_number: walk.block_number, method: walk.method() }))
}

fn pool(walks: [Pooled]) -> Record {
  require walks.size <= pool_size

  if walks.size < fewest_to_judge { return Record { walks, habits: none } }
  Record { walks, habits: Habits(census.pool(walks.map(walk => walk.method.comparison))) }
}
