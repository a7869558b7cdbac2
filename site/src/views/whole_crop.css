.dots { stroke: var(--band); stroke-width: 5.6; stroke-linecap: round; animation: appear 0.9s }
.ring { fill: #ff6a1f; stroke: #000; stroke-width: 1.5 }
.flesh { fill: var(--band); stroke: #000 }
.frame { fill: transparent; stroke-width: 2 }
.frame:hover, .frame.chosen { stroke: #fff }

.legend { display: flex; align-items: center; gap: 4px; font-size: 0.85rem }
.legend span { width: 1rem; height: 1rem; border-radius: 50%; background: var(--band); box-shadow: inset 0 0 0 1px #0003 }

@keyframes appear { from { stroke-width: 0 } }
