.mast { fill: none; stroke: #dde3ee }
.guy { stroke-width: 0.8; opacity: 0.6 }
.cable { fill: none; stroke: #ffc95c; stroke-width: 1.5; stroke-linejoin: round }
.antenna { fill: #fff }

text { fill: #fff; font-weight: 600; text-anchor: middle }
.height { font-size: 15px }
.nudged, #relay .height {
  stroke: #1c2150d0;
  stroke-width: 4;
  stroke-linejoin: round;
  paint-order: stroke;
}
.place { font-size: 13px }

.grip { fill: #ffd66b1f; stroke: #ffd66b; stroke-width: 1.5; cursor: ns-resize }
.grip:hover { fill: #ffd66b55 }
.grip .reach { fill: transparent; stroke: none }
.grip path { fill: none }

.tag { color: #ffd66b }
.covered .tag { color: #ff8585 }
.tag rect { fill: #14342b; stroke: currentColor; stroke-width: 1.5 }
.tag path { fill: none; stroke: currentColor; stroke-width: 1.5 }
.tag, .body { cursor: ew-resize }
.body .reach { fill: transparent }
#relay .cable { pointer-events: none }
