// The trainee's average, among those of the random samples.
import ../rules/brix { hundredths_text }
import ../rules/debrief { Debrief }
import ../rules/histogram { Bar, Histogram, mark }
import ./words

pub view LuckChart(debrief: Debrief) {
  live own = debrief.own_average.hundredths()
  live truth = debrief.crop_average.hundredths()
  live chart =
    Histogram(debrief.random_averages.map(average => average.hundredths()), [@own, @truth])

  <div class="luck-chart panel">
    <div
      class="plot"
      role="group"
      aria-label="A histogram of the random samples' averages. The arrow keys move from bar to bar."
    >
      <Columns bars={@chart.bars}/>
      for tick in @chart.ticks() {
        <span class="tick" style.left="{@chart.percent_along(tick)}%">{hundredths_text(tick)}</span>
      }
      <Landmark kind="mark" name="Ready from" value={mark} chart={@chart}/>
      <Landmark kind="truth" name="Whole crop" value={@truth} chart={@chart}/>
      <Landmark kind="own" name="You" value={@own} chart={@chart}/>
    </div>
    <div class="facts">
      <p>
        <b>{miss_text(debrief.miss_in_hundredths())}</b>
        if debrief.miss_in_hundredths() != 0 {
          " {words.of_the_samples(debrief.as_far_off())} missed by as much."
        }
      </p>
      <p>
        <b>"How far can {debrief.method.fruit_picked} fruit be trusted?"</b>
        " {words.of_the_samples(debrief.right_by_lot())} point to the right call."
      </p>
    </div>
  </div>
}

// Tab stops at just one bar, which starts as the tallest, and the arrow keys reach the others.
view Columns(bars: [Bar]) {
  live tallest = bars.map(bar => bar.count).max() else 1
  var tab_stop = bars.find_where(bar => bar.count == @tallest)

  for i, bar in bars {
    samples = bar.count.with_noun("sample", "samples")
    <div
      id="bar-{i}"
      class="column"
      class.ready={bar.from >= mark}
      role="img"
      aria-label="From {hundredths_text(bar.from)}: {samples}"
      tabindex={if @tab_stop == i { 0 } else { -1 }}
      data-tip={samples}
      style.height="{100.0 * F64(bar.count) / F64(@tallest)}%"
      style.animation-delay="{i * 12}ms"
      on.focus={@tab_stop = i}
      on.keydown.left.prevent={Window.focus("bar-{max(i - 1, 0)}")}
      on.keydown.right.prevent={Window.focus("bar-{min(i + 1, bars.size - 1)}")}
    ></div>
  }
}

view Landmark(kind: Literal, name: Str, value: Int, chart: Histogram) {
  live along = chart.percent_along(value)

  <div class="landmark {kind}" style.left="{@along}%">
    // The label slides along its line, so that it stays inside the chart at either end.
    <span style.translate="{-@along}% -100%">"{name} {hundredths_text(value)}"</span>
  </div>
}

fn miss_text(hundredths: Int) -> Text {
  if hundredths == 0 { return "You matched the crop's average." }
  "You read {hundredths_text(hundredths.abs())} too {if hundredths < 0 { "low" } else { "high" }}."
}

expect miss_text(7) == "You read 0.07 too high."
