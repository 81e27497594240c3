.truss { fill: none; stroke: #c2c9de; vector-effect: non-scaling-stroke }
.person > * { stroke: #231a44; stroke-width: 0.6; vector-effect: non-scaling-stroke }
.light { opacity: 0.4 }
