text { text-anchor: middle; font-size: 15px; font-weight: 600 }
.zenith { stop-color: #a9d8e6 }
.horizon { stop-color: #f8f2d4 }
.sun { fill: #ffe589 }
.halo { fill: #fff6c9; opacity: 0.45 }
.cloud { stroke: #fff; stroke-width: 24; stroke-linecap: round; opacity: 0.7 }
.far-hills { fill: #b9d3bd }
.near-hills { fill: #cfe0ae }
.tree { fill: #5f9470 }
.tree:nth-of-type(even) { fill: #73a47c }
.soil { fill: #7b5a3c }
.soil-side { fill: #5f442d }
.grass { fill: #9cc267; stroke: #86ad55; stroke-width: 5; stroke-linejoin: round }
.lane { fill: none; stroke: #b7d383; stroke-width: 12 }
.bracket { fill: none; stroke: #c9a982; stroke-width: 1.5 }
.row-number { fill: #35501f }
.slope-name { fill: #f8ecd7; letter-spacing: 0.1em; text-transform: uppercase }

@media (width < 760px) {
  text { font-size: 24px }
}

.dusk .zenith { stop-color: #232a55 }
.dusk .horizon { stop-color: #d98d72 }
.dusk .sun { fill: #f3eeda }
.dusk .halo, .dusk .cloud { opacity: 0.1 }
.dusk .far-hills { fill: #4b4a6b }
.dusk .near-hills { fill: #2f3c4b }
.dusk .tree { fill: #172a2c }
.dusk .tree:nth-of-type(even) { fill: #1e3535 }
.dusk .soil { fill: #3d2f2b }
.dusk .soil-side { fill: #2a2121 }
.dusk .grass { fill: #15241d; stroke: #2b4232 }
.dusk .lane { stroke: none }
.dusk .row-number { fill: #c6d4b8 }
