svg {
  display: block;
  width: 100%;
  height: 100%;
  overflow: visible;
  border-radius: inherit;
  outline-offset: -3px;
  touch-action: none;
  user-select: none;
  -webkit-user-select: none;
}

path { stroke-linecap: round; stroke-linejoin: round }

.dots { stroke: var(--chalk); stroke-width: 0.085; opacity: 0.3; pointer-events: none }

.mold { pointer-events: none }
.hollow { fill: #0d1413; opacity: 0.62 }
.rim { fill: none; stroke: var(--chalk); stroke-width: 0.065 }
.seams { fill: none; stroke: var(--chalk); stroke-width: 0.035; opacity: 0.45 }
.mold .markings { fill: none; stroke: var(--chalk); stroke-width: 0.2; opacity: 0.25 }

.tile { cursor: grab; filter: drop-shadow(0.05px 0.12px 0.08px #0008) }
.tile:hover { filter: drop-shadow(0.05px 0.12px 0.08px #0008) brightness(1.06) }
.tile.selected { filter: drop-shadow(0.1px 0.24px 0.18px #000a) brightness(1.08) }
.dragging, .dragging .tile { cursor: grabbing }
