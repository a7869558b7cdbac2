// Shows on the walk's map what she's judged on: how far in each vine is, and its number.
import ../rules/block { bay_count }
import ../rules/zones { Factor }
import ./hillside { Spot, points_text, ring }

// Each zone's ground is drawn over that of the one outside it.
pub view EdgeZones() {
  for inset, zone in Factor.edge.zones() key inset {
    <polygon class="ground {zone.name}" points={points_text(ring(inset))}/>
  }
  <g class="key">
    <rect class="backing" x="152" y="8" width="548" height="44" rx="14"/>
    for inset, zone in Factor.edge.zones() key inset {
      <g transform="translate({[166, 308, 534][inset]} 30)">
        <rect class="ground {zone.name}" y="-14" width="40" height="28" rx="6"/>
        <text x="50">{zone.label}</text>
      </g>
    }
  </g>
}

// These are on the headland, in front of the first row.
pub view VineNumbers() {
  for bay in 0..bay_count {
    <text class="vine-number" transform={Spot { row: -0.57, bay: F64(bay) + 0.1 }.transform()}>
      "{bay + 1}"
    </text>
  }
}
