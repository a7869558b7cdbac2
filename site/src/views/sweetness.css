.flesh { fill: var(--band); stroke: #3d2a10; stroke-width: 2 }
.ring { fill: #ff6a1f; stroke: #fff; stroke-width: 2 }
.cut-fruit text { fill: var(--on-band, #1d1a10); font-size: 18px; font-weight: 700; text-anchor: middle }
