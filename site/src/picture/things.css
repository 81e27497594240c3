.outline { fill: transparent; stroke: #ffffff29; stroke-width: 1.2; stroke-dasharray: 4 4 }
.absent .outline { fill: #ffffff0d; stroke: #fff7 }
.selected .outline { stroke: #ffd66b; stroke-width: 2; stroke-dasharray: none }

text {
  fill: #fff;
  font-size: 13px;
  pointer-events: none;
  stroke: #1c2150d0;
  stroke-width: 4;
  stroke-linejoin: round;
  paint-order: stroke;
}
.absent text { fill: #fffc }
.when { font-size: 11px }

.thing { cursor: grab }
.thing:not(.selected):hover .outline { stroke: #ffd66b }
[data-handle] { fill: #ffd66b; stroke: transparent; stroke-width: 12; cursor: ew-resize }
[data-handle="top"] { cursor: ns-resize }
