// The color scale for sugar. It turns from blue to gold at the harvest mark.
import ../rules/brix { Brix, ready_mark }

pub const band_count = 8
const band_width = 4

// The stylesheet has a class for each band, from band-0 to band-7.
pub fn band_of(reading: Brix) -> Int {
  // No fruit under the mark is colored as if it were ready, nor the other way round.
  claim (result >= 4) == (reading >= ready_mark)

  ((reading - ready_mark).floor_div(band_width) + band_count / 2).clamp(0, band_count - 1)
}

expect [0, 49, 50, 61, 62, 73, 74, 200].map(reading => band_of(reading)) == [0, 0, 1, 3, 4, 6, 7, 7]

// A fruit that's been cut open, for use inside an svg.
pub view CutFruit(reading: Brix, is_picked: Bool) {
  <g class="cut-fruit band-{band_of(reading)}" class.picked={is_picked}>
    if is_picked { <circle class="ring" r="28"/> }
    <circle class="flesh" r="22"/>
    <text y="6">{brix.reading_text(reading)}</text>
  </g>
}
