// The block as the trainee sees it on her walk.
import ../rules/block { Vine }
import ../rules/walk { Walk, time_to_walk }
import ./hillside { lane_at, spot_of }
import ./map_marks { EdgeZones, VineNumbers }
import ./sampler { Sampler }
import ./scenery { Scenery }
import ./words

// The far rows are drawn first.
const vines = block.all_vines().reversed()

const vines_per_second = 9.0

pub view BlockMap(walk: Walk, on.visit: Vine) {
  <svg viewBox="0 0 {hillside.width} {hillside.height}" role="group" aria-label="The block">
    <Scenery/>
    <EdgeZones/>
    <VineNumbers/>
    <Route stops={walk.stops}/>
    for vine in vines key vine.number() {
      <VineButton
        vine={vine}
        is_current={vine == walk.here}
        tip={how_far(walk.here, vine)}
        on.visit={on.visit(vine)}
      >
        <Foliage vine={vine} picked={walk.picks.count(fruit => block.vine_of(fruit) == vine)}/>
      </VineButton>
    }
    <Walker goal={walk.here}/>
  </svg>
}

fn how_far(here: Vine, vine: Vine) -> Text {
  if vine == here { "You're here" } else { "{words.duration(time_to_walk(here, vine))} away" }
}

// Tab passes over the vines, since there are so many and the arrow keys reach them all.
pub view VineButton(vine: Vine, is_current: Bool, on.visit, children: view(), tip: Str? = none) {
  <g
    class="vine"
    class.here={is_current}
    role="button"
    tabindex="-1"
    aria-label={vine.name()}
    data-tip={tip}
    transform={spot_of(vine).transform()}
    on.click={on.visit()}
    on.keydown.enter={on.visit()}
  >
    children()
  </g>
}

pub view Route(stops: [Vine]) {
  <polyline
    class="route"
    points={hillside.points_text(hillside.route_through(stops).map(lane_at))}
  />
}

view Foliage(vine: Vine, picked: Int) {
  live hue = 104 + vine.number() * 37 % 19

  <rect x="-27" y="-28" width="54" height="39" fill="transparent"/>
  <ellipse cx="4" cy="1" rx="22" ry="4" fill="#24401c" opacity="0.22"/>
  <path d="M0 2V-8" stroke="#6a4a2e" stroke-width="3.5"/>
  <path class="hanging" d="M-17 -4v2M-9 -3v2M8 -3v2M16 -5v2"/>
  <path
    class="crown"
    fill="hsl({@hue} 42% 31%)"
    d="M-20 -6a8 8 0 0 1 -1 -15a11 9 0 0 1 17 -5a11 9 0 0 1 17 1a9 8 0 0 1 11 9a7 7 0 0 1 -7 10Q0 -2 -20 -6Z"
  />
  <path
    class="sunlit"
    stroke="hsl({@hue - 14} 46% 45%)"
    d="M-17 -18q3 -5 9 -4M1 -22q4 -3 8 0M-5 -13q4 -3 8 -1"
  />
  if picked > 0 {
    <g class="picked-count">
      <circle cx="12" cy="-16" r="10"/>
      <text x="12" y="-11">"{picked}"</text>
    </g>
  }
}

// The figure only follows the walk, which has already moved on, so nothing has to wait for her.
view Walker(goal: Vine) {
  var spot = lane_at(goal)

  task stroll {
    restart on goal

    if Window.matches_media("(prefers-reduced-motion: reduce)") { @spot = lane_at(goal) }
    var last_frame = await Window.next_frame()
    while @spot != lane_at(goal) {
      now = await Window.next_frame()
      @spot = @spot.step_toward(lane_at(goal), (now - last_frame) / 1000.0 * vines_per_second)
      last_frame = now
    }
  }

  <g class="walker" transform="{@spot.transform()} translate(-12 0) scale(0.3)"><Sampler/></g>
}
