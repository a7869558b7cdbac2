.cloud { stroke: #fff; stroke-width: 24; stroke-linecap: round; opacity: 0.7 }
.grass { fill: #9cc267; stroke: #86ad55; stroke-width: 5; stroke-linejoin: round }
.lane { fill: none; stroke: #b7d383; stroke-width: 12 }
.bracket { fill: none; stroke: #c9a982; stroke-width: 1.5 }
text { text-anchor: middle; font-size: 15px; font-weight: 600 }
.row-number { fill: #35501f }
.slope-name { fill: #f8ecd7; letter-spacing: 0.1em; text-transform: uppercase }
.dusk { fill: #0a141c; opacity: 0.84 }
.dusk ~ .row-number { fill: #c6d4b8 }
