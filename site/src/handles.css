path { fill: none; stroke-linecap: round }

.pins { animation: appear 0.24s both }
.pins.hidden .pin:not(.held) { visibility: hidden }
@keyframes appear { 0%, 45% { opacity: 0 } }

.pin { cursor: pointer }
.pin > * { scale: var(--mark-scale) }
.touch-area { fill: transparent }
.needle { stroke: var(--chalk); stroke-width: 0.07 }
.head { fill: var(--chalk); stroke: #1b1410; stroke-width: 0.05; transition: r 0.12s, fill 0.12s }
.dimple { fill: #1b1410; opacity: 0.7; pointer-events: none }
.hinted .head { r: 0.36px; fill: var(--hint) }
.pin:hover .head, .held .head { r: 0.34px; fill: var(--gold) }
.spent { opacity: 0.4 }

.clamp { stroke: var(--gold); stroke-width: 0.2; pointer-events: none }

.rails { pointer-events: none; stroke: var(--gold); animation: appear 0.15s }
.rail { stroke-width: 0.035; opacity: 0.55 }
.stops { stroke-width: 0.17; opacity: 0.9 }
