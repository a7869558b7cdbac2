// The vine that the trainee is under. It's given only the readings of her picks, so nothing about
// a hanging fruit can give its own reading away.
import ../rules/block { Fruit }
import ../rules/brix { Brix }
import ../rules/walk { Walk, time_to_pick }
import ../rules/zones { Canopy, Factor, Zone }
import ./sampler { Sampler }
import ./sweetness { CutFruit }
import ./vine_scene { Kiwifruit, VineScene, position_of }
import ./words

pub view Picking(walk: Walk, readings: [Brix], canopy: Canopy, on.pick: Fruit) {
  <VineScene vine={walk.here} canopy={canopy}>
    <Picker latest={walk.picks.last_where(fruit => block.vine_of(fruit) == walk.here)}/>
    for height in Factor.height.zones() { <HeightLabel height={height}/> }
    for fruit in walk.here.fruit() {
      <FruitButton
        fruit={fruit}
        light={canopy.zone_of(fruit, :light)}
        reading={walk.picks.find(fruit).map(i => readings[i])}
        on.pick={on.pick(fruit)}
      />
    }
  </VineScene>
}

// A picked fruit leaves its reading behind, which keeps the keyboard's focus in its place.
view FruitButton(fruit: Fruit, light: Zone, reading: Brix?, on.pick) {
  live description = "{zones.height_of(fruit).label}, {light.place}"

  fn pick() {
    if reading is none { on.pick() }
  }

  <g
    class="fruit"
    role="button"
    tabindex="0"
    aria-label="Fruit {block.place_on_vine(fruit) + 1}"
    aria-disabled={reading is not none}
    data-tip={@description}
    transform="translate({position_of(fruit).text()})"
    on.click={pick()}
    on.keydown.enter={pick()}
    on.keydown.space.prevent={pick()}
  >
    <rect class="target" x="-24" y="-30" width="48" height="60" rx="24"/>
    if reading is some(tested) {
      <CutFruit reading={tested} is_picked={true}/>
    } else {
      <Kiwifruit light={light}/>
    }
  </g>
}

view HeightLabel(height: Zone) {
  <g class="height" transform="translate(0 {vine_scene.top_of(height)})">
    <path d="M204 0H600"/>
    <rect x="8" y="-13" width="190" height="26" rx="13"/>
    <text x="103" y="5">"{height.label} · {words.duration(time_to_pick(height))}"</text>
  </g>
}

// She stays where she took her latest fruit from this vine, on whatever she needed to reach it.
view Picker(latest: Fruit?) {
  live x = latest.map(fruit => position_of(fruit).x - 44.0) else 200.0
  live height = latest.map(zones.height_of) else Zone.low

  <g class="moving" style.translate="{max(@x, 30.0)}px {vine_scene.ground}px">
    if @height == :stretch {
      <path class="crate" d="M-40 0v-76h80v76ZM-40 -25h80M-40 -50h80"/>
    }
    if @height == :ladder {
      <path
        class="ladder"
        d="M-46 0L-24 -226H24L46 0M-41 -45h82M-37 -90h74M-32 -135h64M-28 -180h56"
      />
    }
    <g class="moving" style.translate="0 {-lift(@height)}px">
      <g transform="scale(1.12)"><Sampler is_reaching={latest is not none}/></g>
    </g>
  </g>
}

table lift(height: Zone) -> Int {
  :low     => 0
  :stretch => 76
  else     => 228
}
