// Sorts averages into bars. All of its values are in hundredths of a degree.
import ./brix

pub const mark = brix.ready_mark * 10

// Each of these divides the mark, so that no bar has both ready and unready samples in it.
const bar_widths = [2, 4, 5, 10, 20]
const most_bars = 60

pub data Bar { key from: Int, count: Size }
pub type Histogram { pub readonly low: Int, pub readonly high: Int, pub readonly bars: List<Bar> }

// The scale takes in the mark and each of `landmarks` too, with some room on either side.
pub fn Histogram.new(values: [Int], landmarks: [Int]) -> Histogram {
  var least = mark, most = mark
  for value in values + landmarks { (least, most) = (min(least, value), max(most, value)) }

  (low, high) = ((least - 5).floor_div(20) * 20, (most + 5).ceil_div(20) * 20)
  width = bar_widths.first_where(narrow => high - low <= narrow * most_bars) else 20
  var bars = List.filled_by((high - low) / width, i => Bar { from: low + i * width, count: 0 })
  for value in values { bars[(value - low) / width].count += 1 }
  Histogram { low, high, bars }
}

pub fn Histogram.percent_along(self, value: Int) -> F64 {
  100.0 * F64(value - @low) / F64(@high - @low)
}

// The values to label, which are evenly spaced from the mark.
pub fn Histogram.ticks(self) -> List<Int> {
  gap = (@high - @low).ceil_div(160) * 20
  @bars.map(bar => bar.from).filter(from => from > @low and (from - mark) % gap == 0)
}

test "every value is in one bar, on its own side of the mark" (bytes: List<u8>, landmark: u8) {
  values = bytes.map(byte => 500 + Int(byte))
  histogram = Histogram(values, [Int(landmark) * 4])
  expect histogram.bars.sum(bar => bar.count) == values.size
  ready_bars = histogram.bars.filter(bar => bar.from >= 620)
  expect ready_bars.sum(bar => bar.count) == values.count(value => value >= 620)
  expect 0.0 < histogram.percent_along(Int(landmark) * 4) < 100.0
}
