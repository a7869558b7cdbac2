// The parts of the block's picture that never change.
import ../rules/block { bay_count, row_count }
import ./hillside { Spot, contour, points_text }

const front = -0.8
const back = F64(row_count) - 0.1

// The debrief is at dusk, so that the fruit's colors stand out.
pub view Scenery(is_dusk: Bool = false) {
  <g class.dusk={is_dusk}>
    <Sky/>
    for i in 0..34 { <ShelterTree number={i}/> }
    <Ground/>
    for row in 0..row_count {
      <polyline class="lane" points={points_text(contour(F64(row) - hillside.lane_offset))}/>
      <text class="row-number" transform={Spot { row: F64(row), bay: -0.74 }.transform()}>
        "{row + 1}"
      </text>
    }
    <SlopeLabel name="Foot" from={-0.5} to={2.5}/>
    <SlopeLabel name="Mid-slope" from={2.5} to={7.5}/>
    <SlopeLabel name="Top" from={7.5} to={11.5}/>
  </g>
}

view Sky() {
  <defs>
    <linearGradient id="sky" x2="0" y2="1">
      <stop offset="0" class="zenith"/>
      <stop offset="0.45" class="horizon"/>
    </linearGradient>
  </defs>
  <rect width={hillside.width} height={hillside.height} fill="url(#sky)"/>
  <circle cx="96" cy="74" r="52" class="halo"/>
  <circle cx="96" cy="74" r="31" class="sun"/>
  <path class="cloud" d="M250 70h90M276 54h42M440 38h64"/>
  <path class="far-hills" d="M0 215Q60 140 130 178T300 150T920 190V570H0Z"/>
  <path class="near-hills" d="M0 275Q120 215 260 250T920 240V570H0Z"/>
}

// The block is cut out of its hill, so that the soil shows the slope.
view Ground() {
  live near_side = contour(front)
  live left = Spot { row: front, bay: -1.0 }.point()
  live right = Spot { row: front, bay: F64(bay_count) }.point()
  live far = Spot { row: back, bay: F64(bay_count) }.point()

  <polygon class="soil" points="{points_text(@near_side)} {@right.x},556 {@left.x},556"/>
  <polygon
    class="soil-side"
    points="{@right.text()} {@far.text()} {@far.x},{@far.y + 556.0 - @right.y} {@right.x},556"
  />
  <polygon class="grass" points={points_text(@near_side + contour(back).reversed())}/>
}

view ShelterTree(number: Int) {
  live tall = 24 + number * 7 % 9

  <ellipse
    transform={Spot { row: back, bay: F64(number) * 0.38 - 0.78 }.transform()}
    cy={10 - @tall}
    rx="13"
    ry={@tall}
    class="tree"
  />
}

view SlopeLabel(name: Str, from: F64, to: F64) {
  live left = Spot { row: front, bay: from }.point().x + 4.0
  live right = Spot { row: front, bay: to }.point().x - 4.0

  <path class="bracket" d="M{@left} 540v7H{@right}v-7"/>
  <text class="slope-name" x={(@left + @right) / 2.0} y="540">{name}</text>
}
