#side-view { display: block; width: 100%; user-select: none; touch-action: none }

.sky { fill: url(#sky) }
stop { transition: stop-color 0.6s }
stop:nth-child(1) { stop-color: #0f2747 }
stop:nth-child(2) { stop-color: #1e5478 }
stop:nth-child(3) { stop-color: #79b0ac }
.busy stop:nth-child(1) { stop-color: #131538 }
.busy stop:nth-child(2) { stop-color: #3f2a6b }
.busy stop:nth-child(3) { stop-color: #e8806a }
.star { fill: #fff6 }

.rule { stroke: #ffffff14 }
.tick { stroke: #fff8 }
.scale { fill: #ffffffb3; font-size: 12px }
.distance { text-anchor: middle }
.ground { fill: #14342b; stroke: #62bd7c; stroke-width: 2.5; stroke-linejoin: round }

.beam, .speed, .tightest { color: #5ff0c0; pointer-events: none }
.blocked { color: #ff8585 }
.oval { fill: currentColor; fill-opacity: 0.22; stroke: currentColor; stroke-width: 1.5 }
.sight { stroke: #fff; stroke-width: 1.5; stroke-dasharray: 2 6; stroke-linecap: round }

.leader { stroke: currentColor; stroke-dasharray: 1 4 }
.gauge { fill: none; stroke: #fff; stroke-width: 2 }
.tightest rect { fill: currentColor }
.tightest text { fill: #10142b; font-size: 13px; font-weight: 600; text-anchor: middle }

.today { fill: #fff; font-size: 18px; font-weight: 700; text-anchor: middle }
.speed path { fill: currentColor; fill-opacity: 0.16 }
.speed text { fill: currentColor; font-size: 14px; font-weight: 600; text-anchor: middle }

.sketching { cursor: crosshair }
.sketching :global(*) { pointer-events: none }
.peg { fill: #ffd66b }
.hint { margin: 0; padding: 0.35rem 0.8rem; color: var(--muted-foreground); font-size: 0.8rem }
