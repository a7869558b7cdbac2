.fruit { cursor: pointer; outline: none; opacity: 1 }
.fruit[aria-disabled="true"] { cursor: default }
.target { fill: transparent; stroke-width: 3 }
.fruit:not([aria-disabled="true"]):hover .target, .fruit:focus-visible .target { stroke: #fff }

.height { pointer-events: none }
.height path { stroke: #fff5; stroke-dasharray: 3 7 }
.height rect { fill: #10240fd9 }
.height text { fill: #f4f7e0; font-size: 16px; text-anchor: middle }

.moving { transition: translate 0.25s }
.crate { fill: #cfa869; stroke: #8d6b39; stroke-width: 3 }
.ladder { fill: none; stroke: #c5ccd0; stroke-width: 6; stroke-linejoin: round }
