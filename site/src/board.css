svg {
  display: block;
  width: 100%;
  height: 100%;
  overflow: visible;
  border-radius: inherit;
  outline: none;
  touch-action: none;
  user-select: none;
  -webkit-user-select: none;
}

svg:focus-visible { outline: 2px solid #f3ead866; outline-offset: -2px }

path { stroke-linecap: round; stroke-linejoin: round }

.dots { stroke: var(--chalk); stroke-width: 0.085; opacity: 0.3; pointer-events: none }

.mold { pointer-events: none }
.hollow { fill: #0d1413; opacity: 0.62 }
.rim { fill: none; stroke: var(--chalk); stroke-width: 0.065 }
.seams { fill: none; stroke: var(--chalk); stroke-width: 0.035; opacity: 0.45 }
.mold .markings { fill: none; stroke: var(--chalk); stroke-width: 0.2; opacity: 0.25 }

.tile { cursor: grab; filter: drop-shadow(0.05px 0.12px 0.08px #0008) }
.tile.settled { filter: none }
.tile:hover { filter: drop-shadow(0.05px 0.12px 0.08px #0008) brightness(1.06) }
.tile.selected { filter: drop-shadow(0.1px 0.24px 0.18px #000a) brightness(1.08) }
.tile.watched { pointer-events: none }
.dragging, .dragging .tile { cursor: grabbing }
.halo { fill: none; stroke: transparent; stroke-width: 0.6; cursor: grab }

.rim.faint { stroke-width: 0.04; opacity: 0.55; pointer-events: none }

.overlap { fill: url(#hatch); pointer-events: none; animation: appear 0.3s both }
.hatch-ground { fill: #2a0a10 }
.hatch-line { fill: #ff6b7d }
@keyframes appear { 0%, 40% { opacity: 0 } }

.hint-place, .hint-shape { stroke: var(--hint); pointer-events: none; animation: appear 0.3s both }
.hint-place { fill: var(--hint); fill-opacity: 0.35; stroke-width: 0.09 }
.hint-shape { fill: none; stroke-width: 0.1; stroke-dasharray: 0.22 0.24; filter: drop-shadow(0 0 0.05px #000) }

text {
  font: 600 calc(16px * var(--mark-scale)) var(--font-sans);
  text-anchor: middle;
  dominant-baseline: central;
  text-rendering: geometricPrecision;
  pointer-events: none;
}

.part-area { fill: var(--chalk); opacity: 0.5 }
.badge-area { fill: #fff; stroke: #24150c; stroke-width: 4; stroke-linejoin: round; paint-order: stroke }

/* The finished picture moves over, to share the bench with the words beside it. */
.on-show-wide { translate: -4.5px 0; animation: move-over 0.9s 0.9s both }
.on-show-tall { translate: 0 1.6px; animation: move-over 0.9s 0.35s both }
@keyframes move-over { from { translate: 0 0 } }
