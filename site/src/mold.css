path { stroke-linecap: round; stroke-linejoin: round }

.dots { stroke: var(--chalk); stroke-width: 0.085; opacity: 0.3; pointer-events: none }

.mold { pointer-events: none }
.depth { fill: #0d1413; opacity: 0.62 }
.rim { fill: none; stroke: var(--chalk); stroke-width: 0.065 }
.seams { fill: none; stroke: var(--chalk); stroke-width: 0.035; opacity: 0.45 }
.mold .markings { fill: none; stroke: var(--chalk); stroke-width: 0.2; opacity: 0.25 }

.rim.faint { stroke-width: 0.04; opacity: 0.55; pointer-events: none }

.part-area { fill: var(--chalk); opacity: 0.5 }
