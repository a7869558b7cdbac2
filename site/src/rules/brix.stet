// Sugar readings and their averages. They're whole numbers, so that no rounding can tip a call.

// A reading, in tenths of a degree Brix.
pub type Brix = Int where 0 <= it <= 200

// A block is ready once its fruit averages 6.2 degrees.
pub const ready_mark = 62

pub data Average { total: Int, count: Int } where total >= 0 and count >= 1

pub fn average_of(readings: [Brix]) -> Average? {
  claim (result is none) == readings.is_empty()
  claim if result is some(average) {
    average.total == readings.sum() and average.count == readings.size
  }

  if readings.is_empty() { return none }
  Average { total: readings.sum(), count: readings.size }
}

pub fn Average.is_ready(self) -> Bool {
  // What's printed never contradicts the verdict, as it would if 6.196 were shown as 6.20.
  claim result == (@hundredths() >= 620)

  @total >= ready_mark * @count
}

pub fn Average.hundredths(self) -> Int { @total * 10 / @count }

// Whether this average is at least as far from `truth` as `other` is, on either side.
pub fn Average.misses_as_far(self, other: Average, truth: Average) -> Bool {
  @scaled_miss(truth) * other.count >= other.scaled_miss(truth) * @count
}

fn Average.scaled_miss(self, truth: Average) -> Int {
  (@total * truth.count - truth.total * @count).abs()
}

pub fn Average.text(self) -> Text { hundredths_text(@hundredths()) }

pub fn hundredths_text(hundredths: Int) -> Text { (F64(hundredths) / 100.0).to_fixed(2) }

pub fn reading_text(reading: Brix) -> Text { "{reading / 10}.{reading % 10}" }
