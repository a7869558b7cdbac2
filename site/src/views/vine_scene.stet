// One vine, seen from the lane beside it.
import random
import ../rules/block { Fruit, Vine }
import ../rules/zones { Canopy, Zone }
import ./hillside { Point }

pub const ground = 548.0

// Each height's fruit is spread across the picture, a little out of line. Between two heights
// there's a clear lane, which is where her face comes when she reaches for the upper one.
pub fn position_of(fruit: Fruit) -> Point {
  height = zones.height_of(fruit)
  at_height = block.vine_of(fruit).fruit().filter(other => zones.height_of(other) == height)
  across = (F64(fruit - at_height[0]) + 0.5) / F64(at_height.size)
  var rng = random.new(fruit)
  Point {
    x: 22.0 + across * 540.0 + rng.float() * 16.0,
    y: top_of(height) + 52.0 + rng.float() * 12.0,
  }
}

pub table top_of(height: Zone) -> F64 {
  :low     => 268.0
  :stretch => 142.0
  else     => 16.0
}

pub view VineScene(vine: Vine, canopy: Canopy, children: view()) {
  <svg viewBox="0 0 600 570" role="group" aria-label="Under the vine">
    <Paints/>
    <Pergola/>
    <Leaves vine={vine}/>
    for fruit in vine.fruit() {
      <g transform="translate({position_of(fruit).text()})">
        match canopy.zone_of(fruit, :light) {
          :sun => <circle r="50" fill="url(#sunlight)"/>
          :shade => <circle r="48" fill="url(#shadow)"/>
          else => <Flecks/>
        }
      </g>
    }
    children()
  </svg>
}

view Flecks() {
  <g fill="url(#sunlight)" opacity="0.6">
    <circle cx="-22" cy="-15" r="12"/>
    <circle cx="22" cy="-21" r="8"/>
    <circle cx="23" cy="13" r="11"/>
    <circle cx="-20" cy="22" r="7"/>
  </g>
}

pub view Kiwifruit(light: Zone) {
  <g class="kiwifruit {light.name}">
    <path class="stalk" d="M0 -20q-2 -8 2 -15"/>
    <rect class="skin" x="-17" y="-22" width="34" height="44" rx="17" ry="19"/>
    <path class="sheen" d="M-10 -3q0 -10 6 -13"/>
    if light == :shade {
      <path
        d={leaf}
        fill="#1b3d1e"
        stroke="#3c6b36"
        transform="translate(2 -31) rotate(-62) scale(0.62)"
      />
    }
  </g>
}

const leaf = "M0 -18C-16 -36 -40 -18 -30 6C-24 20 -8 26 0 34C8 26 24 20 30 6C40 -18 16 -36 0 -18V26M0 -4l-17 6M0 -4l17 6"

view Leaves(vine: Vine) {
  <path fill="#23481f" d="M0 0H600V340Q300 385 0 340Z"/>
  for i, (placement, lightness) in scatter_leaves(vine) key i {
    <path d={leaf} transform={placement} fill="hsl(108 38% {lightness}%)" stroke="#1d3d1b"/>
  }
}

// Each leaf has a transform and a lightness. A vine always gets the same ones.
fn scatter_leaves(vine: Vine) -> List<(Text, Int)> {
  var rng = random.new(vine.number())
  var leaves = List<(Text, Int)>()
  for i in 0..88 {
    (x, y) = (i % 11 * 58 - 10 + rng.below(40), i / 11 * 48 - 5 + rng.below(30))
    leaves.push(("translate({x} {y}) rotate({rng.below(120) - 60})", 23 + rng.below(11)))
  }

  leaves
}

view Pergola() {
  <rect width="600" height="570" fill="url(#lane)"/>
  <path fill="#e6efb4" opacity="0.35" d="M270 440h60L560 570H40Z"/>
  <g fill="none">
    <path d="M225 340V448M375 340V448" stroke="#aab083" stroke-width="5"/>
    <path d="M140 340V482M460 340V482" stroke="#9c9068" stroke-width="9"/>
    <path d="M24 300V540M576 300V540" stroke="#8d7450" stroke-width="16"/>
    <path
      d="M300 530C282 480 322 450 300 400Q280 360 190 340M300 400Q330 355 420 338"
      stroke="#5d4128"
      stroke-width="15"
      stroke-linecap="round"
    />
  </g>
}

view Paints() {
  <defs>
    <linearGradient id="lane" x2="0" y2="1">
      <stop offset="0.6" stop-color="#9fbd86"/>
      <stop offset="0.77" stop-color="#eef0c8"/>
      <stop offset="0.775" stop-color="#b9d486"/>
      <stop offset="1" stop-color="#76a24c"/>
    </linearGradient>
    <radialGradient id="sunlight">
      <stop offset="0.4" stop-color="#fff6b8"/>
      <stop offset="1" stop-color="#e4ee70" stop-opacity="0"/>
    </radialGradient>
    <radialGradient id="shadow">
      <stop offset="0.5" stop-color="#0b1d10" stop-opacity="0.9"/>
      <stop offset="1" stop-color="#0b1d10" stop-opacity="0"/>
    </radialGradient>
  </defs>
}
