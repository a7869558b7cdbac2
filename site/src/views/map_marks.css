text { font-size: 15px; font-weight: 600; dominant-baseline: central }
.ground { stroke: #fff; stroke-width: 2.5; stroke-linejoin: round }
.outer { fill: #ecdc96 }
.second { fill: #a5cb6c }
.inner { fill: #c9b0da }
.backing { fill: #fffdf2; opacity: 0.92 }
.key text { fill: #2c3a1c; font-size: 20px }
.key .ground { stroke: #2c3a1c; stroke-width: 1 }
.vine-number { fill: #2c3a1c; text-anchor: middle }

/* A phone shrinks the map to under half its size. */
@media (width < 760px) {
  text, .key text { font-size: 26px }
  .ground { stroke-width: 4 }
}
