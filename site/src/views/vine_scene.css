.stalk { fill: none; stroke: #8a7a3a; stroke-width: 3 }
.skin { fill: #ab8144; stroke: #5b411c; stroke-width: 1.5 }
.sun .skin { fill: #cf9c48 }
.shade .skin { fill: #7d6338 }
.sheen { fill: none; stroke: #fff3; stroke-width: 5; stroke-linecap: round }
.shade .sheen { stroke: none }
