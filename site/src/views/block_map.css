.vine { cursor: pointer }
.vine:hover .crown { stroke: #fff; stroke-width: 2.5 }
.vine.here .crown { stroke: #ffe066; stroke-width: 3.5 }
.hanging { stroke: #8d6630; stroke-width: 4.5; stroke-linecap: round }
.sunlit { fill: none; stroke-width: 4; stroke-linecap: round }
.picked-count circle { fill: #fff8e1 }
.picked-count text { fill: #4a3413; font-size: 14px; font-weight: 700; text-anchor: middle }
.walker { pointer-events: none; filter: drop-shadow(0 0 5px #fff) }

.route {
  fill: none;
  stroke: #e85a12;
  stroke-width: 4;
  stroke-dasharray: 1 7;
  stroke-linecap: round;
  pointer-events: none;
}
