// The whole crop, with every fruit's sugar showing.
import ../rules/block { Fruit, Vine }
import ../rules/crop { Crop }
import ../rules/kept { Kept }
import ./block_map { Route, VineButton }
import ./field { Caption, Field, Picture }
import ./hillside { Point, Spot, spot_of }
import ./scenery { Scenery }
import ./sweetness { CutFruit, band_count, band_of }
import ./vine_scene { VineScene }
import ./words

const map_hint = "Its fruit is ringed. Choose any vine to look under it"

pub view WholeCrop(crop: Crop, walk: Kept, samples: [List<Fruit>]) {
  var vine = walk.route().last() else block.gate

  // This is the random sample that's shown in place of the trainee's, if any is.
  var drawn: Int? = none
  live marked = if @drawn is some(i) { samples[i] } else { walk.picks }
  live owner = if @drawn is some(i) { "Random sample {i + 1}" } else { "Your sample" }

  <div class="row">
    <button class="small" disabled={@drawn is none} on.click={@drawn = none}>
      "Show your picks"
    </button>
    // It's as wide with either label, or the row could unwrap and move the map.
    <button
      class="small"
      style.min-width="11rem"
      on.click={@drawn = ((@drawn else -1) + 1) % samples.size}
    >
      if @drawn is none { "Show a random sample" } else { "Show another" }
    </button>
    <Legend/>
  </div>
  <Field
    vine={@vine}
    on.visit={@vine = value}
    on.keydown={if field.step_by_key(event, @vine) is some(next) { @vine = next }}
  >
    <Picture
      title="{@owner} averages {crop.average_of(@marked)?.text() else "–"}"
      hint={map_hint}
      longest={Caption { title: "Random sample {samples.size} averages 0.00", hint: map_hint }}
    >
      <svg
        viewBox="0 0 {hillside.width} {hillside.height}"
        role="group"
        aria-label="The whole crop"
      >
        <Scenery is_dusk={true}/>
        if @drawn is none { <Route stops={walk.route()}/> }
        <Dots crop={crop} marked={@marked}/>
        for other in block.all_vines() key other.number() {
          <VineButton vine={other} is_current={other == @vine} on.visit={@vine = other}>
            <rect
              class="frame"
              class.chosen={other == @vine}
              x="-27"
              y="-28"
              width="54"
              height="39"
              rx="9"
            />
          </VineButton>
        }
      </svg>
    </Picture>
    <Picture
      title="Under {@vine.name().lower_ascii()}"
      hint={words.whereabouts(@vine)}
      longest={Caption { title: words.longest_vine_title, hint: words.longest_whereabouts }}
    >
      <CutVine crop={crop} vine={@vine} marked={@marked}/>
    </Picture>
  </Field>
}

view CutVine(crop: Crop, vine: Vine, marked: [Fruit]) {
  <VineScene vine={vine} canopy={crop.canopy}>
    for fruit in vine.fruit() {
      <g transform="translate({vine_scene.position_of(fruit).text()})">
        <CutFruit reading={crop.reading(fruit)} is_picked={marked.has(fruit)}/>
      </g>
    }
  </VineScene>
}

// There's too much fruit for an element each, so each color is one path of dots.
view Dots(crop: Crop, marked: [Fruit]) {
  for band in 0..band_count { <path class="dots band-{band}" d={dots_in(crop, band)}/> }
  for fruit in marked {
    <g
      class="marked band-{band_of(crop.reading(fruit))}"
      transform="translate({dot_of(fruit).text()})"
    >
      <circle class="ring" r="8.5"/>
      <circle class="flesh" r="4.5"/>
    </g>
  }
}

fn dots_in(crop: Crop, band: Int) -> Text {
  in_band = block.all_fruit().filter(fruit => band_of(crop.reading(fruit)) == band)
  in_band.map(fruit => "M{dot_of(fruit).text()}h0").join("")
}

// A vine's dots are a small copy of the way that its fruit hangs.
fn dot_of(fruit: Fruit) -> Point {
  (vine, hanging) = (spot_of(block.vine_of(fruit)), vine_scene.position_of(fruit))
  below = Spot { ..vine, bay: vine.bay + (hanging.x - 300.0) / 660.0 }.point()
  Point { ..below, y: below.y - 27.0 + hanging.y / 14.0 }
}

view Legend() {
  <div class="legend end">
    "Under 5.0"
    for band in 0..band_count {
      if band == band_count / 2 { <b>"6.2"</b> }
      <span class="band-{band}"></span>
    }
    "7.4 and over"
  </div>
}
