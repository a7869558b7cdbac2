.cut-fruit circle { fill: var(--band); stroke: #5b411c; stroke-width: 2 }
.cut-fruit.picked circle { stroke: #ff6a1f; stroke-width: 6 }
.cut-fruit text { fill: var(--on-band, #1d1a10); font-size: 18px; font-weight: 700; text-anchor: middle }
