// The vine that the trainee is under. It's given only the readings of her picks, so nothing about
// a hanging fruit can give its own reading away.
import ../rules/block { Fruit }
import ../rules/brix { Brix }
import ../rules/walk { Walk, time_to_pick }
import ../rules/zones { Canopy, Factor, Zone }
import ./sampler { Sampler }
import ./sweetness { CutFruit }
import ./vine_scene { Kiwifruit, VineScene, position_of }
import ./words

pub view Picking(walk: Walk, readings: [Brix], canopy: Canopy, on.pick: Fruit) {
  live latest = walk.picks.last_where(fruit => block.vine_of(fruit) == walk.here)

  <VineScene vine={walk.here} canopy={canopy}>
    <Picker latest={@latest}/>
    for fruit in walk.here.fruit() {
      <FruitButton
        fruit={fruit}
        light={canopy.zone_of(fruit, :light)}
        reading={walk.picks.find(fruit).map(i => readings[i])}
        on.pick={on.pick(fruit)}
      />
    }
    for height in Factor.height.zones() {
      <HeightLabel height={height} is_aside={would_cover_her(height, @latest)}/>
    }
  </VineScene>
}

// A picked fruit leaves its reading behind, which keeps the keyboard's focus in its place.
view FruitButton(fruit: Fruit, light: Zone, reading: Brix?, on.pick) {
  live description = "{zones.height_of(fruit).label}, {light.place}"

  fn pick() {
    if reading is none { on.pick() }
  }

  <g
    class="fruit"
    role="button"
    tabindex="0"
    aria-label="Fruit {block.place_on_vine(fruit) + 1}"
    aria-disabled={reading is not none}
    data-tip={@description}
    transform="translate({position_of(fruit).text()})"
    on.click={pick()}
    on.keydown.enter={pick()}
    on.keydown.space.prevent={pick()}
  >
    <rect class="target" x="-24" y="-30" width="48" height="60" rx="24"/>
    if reading is some(tested) {
      <CutFruit reading={tested} is_picked={true}/>
    } else {
      <Kiwifruit light={light}/>
    }
  </g>
}

view HeightLabel(height: Zone, is_aside: Bool) {
  live left = if is_aside { 402 } else { 8 }

  <g class="height" transform="translate(0 {vine_scene.top_of(height)})">
    <path d={if is_aside { "M0 0H396" } else { "M204 0H600" }}/>
    <rect x={@left} y="-13" width="190" height="26" rx="13"/>
    <text x={@left + 95} y="5">"{height.label} · {words.duration(time_to_pick(height))}"</text>
  </g>
}

// A label shares its lane with her face when she picks from the height above it, on its side.
fn would_cover_her(label: Zone, latest: Fruit?) -> Bool {
  fruit = latest else return false
  (zones.height_of(fruit), label) is (:stretch, :low) | (:ladder, :stretch)
    and standing_x(fruit) < 235.0
}

fn standing_x(fruit: Fruit) -> F64 { max(position_of(fruit).x - 44.0, 30.0) }

// She stays where she took her latest fruit from this vine, on whatever she needed to reach it.
view Picker(latest: Fruit?) {
  live x = latest.map(standing_x) else 200.0
  live height = latest.map(zones.height_of) else Zone.low

  <g class="moving" style.translate="{@x}px {vine_scene.ground}px">
    if @height == :stretch {
      <path class="crate" d="M-40 0v-140h80v140ZM-40 -35h80M-40 -70h80M-40 -105h80"/>
    }
    if @height == :ladder {
      <path
        class="ladder"
        d="M-46 0L-24 -264H24L46 0M-42 -44h84M-39 -88h78M-35 -132h70M-31 -176h62M-28 -220h56"
      />
    }
    <g class="moving" style.translate="0 {-lift(@height)}px">
      <g transform="scale(1.12)"><Sampler is_reaching={latest is not none}/></g>
    </g>
  </g>
}

// These bring her face into the clear lane under the fruit that she's reaching for.
table lift(height: Zone) -> Int {
  :low     => 0
  :stretch => 140
  else     => 266
}
