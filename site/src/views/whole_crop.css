.dots { stroke: var(--band); stroke-width: 5.6; stroke-linecap: round; animation: appear 0.9s }
.marked { fill: var(--band); stroke: #ff6a1f; stroke-width: 3.5; filter: drop-shadow(0 0 2px #000) }
.frame { fill: transparent; stroke-width: 2 }
.frame:hover, .frame.chosen { stroke: #fff }

.legend { display: flex; align-items: center; gap: 4px; font-size: 0.85rem }
.legend span { width: 1rem; height: 1rem; border-radius: 50%; background: var(--band); box-shadow: inset 0 0 0 1px #0003 }

@keyframes appear { from { stroke-width: 0 } }
