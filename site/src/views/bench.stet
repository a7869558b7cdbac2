// What the trainee knows so far: her latest reading, her tray and its average.
import ../rules/block { Fruit }
import ../rules/brix { Brix }
import ../rules/method
import ../rules/walk { tray_size }
import ./sweetness

pub view Bench(picks: [Fruit], readings: [Brix], children: view()) {
  <div class="bench panel">
    <Refractometer reading={readings.last()}/>
    <div class="tray">
      <p id="tray-count">
        <strong>"{picks.size} of {tray_size} fruit"</strong>
        ", from {method.count_vines(picks).with_noun("vine", "vines")}"
      </p>
      <ol aria-label="Your readings">
        for i, reading in readings key i {
          <li class="reading band-{sweetness.band_of(reading)}">{brix.reading_text(reading)}</li>
        }
        for _ in readings.size..tray_size { <li aria-hidden="true"></li> }
      </ol>
    </div>
    <div>
      <p>"Your average"</p>
      <p class="big-figure">
        <span id="average">{brix.average_of(readings)?.text() else "–"}</span>
        <small>" °Brix"</small>
      </p>
      <p class="muted">"Ready is 6.20 or more"</p>
    </div>
    children()
  </div>
}

// The view through the eyepiece, where the line between blue and white gives the reading.
view Refractometer(reading: Brix?) {
  <div class="refractometer">
    <svg viewBox="0 0 100 100" aria-hidden="true">
      <rect width="100" height="100" fill="#5ba3dc"/>
      <rect
        class="juice"
        width="100"
        height="200"
        fill="#fff"
        style.translate="0 {y_of(reading else 0)}px"
      />
      for degrees in 3..=9 {
        <path d="M40 {y_of(degrees * 10)}h16" stroke="#16222c"/>
        if degrees % 2 == 0 {
          <text x="61" y={y_of(degrees * 10) + 4}>"{degrees}"</text>
        }
      }
      <path d="M0 {y_of(brix.ready_mark)}h36" stroke="#c8490b" stroke-dasharray="3 2"/>
    </svg>
    <div role="status">
      <p>"Latest fruit"</p>
      <p class="big-figure" id="latest">{reading.map(brix.reading_text) else "–"}</p>
      <p class="muted">"°Brix of sugar"</p>
    </div>
  </div>
}

fn y_of(reading: Int) -> Int { 122 - reading * 6 / 5 }
