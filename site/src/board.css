svg {
  display: block;
  width: 100%;
  height: 100%;
  overflow: visible;
  border-radius: inherit;
  outline: none;
  touch-action: none;
  user-select: none;
  -webkit-user-select: none;
}

svg:focus-visible { outline: 2px solid #f3ead866; outline-offset: -2px }

.tile { cursor: grab; filter: drop-shadow(0.05px 0.12px 0.08px #0008) }
.tile.settled { filter: none }
.tile:hover { filter: drop-shadow(0.05px 0.12px 0.08px #0008) brightness(1.06) }
.tile.selected { filter: drop-shadow(0.1px 0.24px 0.18px #000a) brightness(1.08) }
.tile.watched { pointer-events: none }
.dragging, .dragging .tile { cursor: grabbing }
.halo { fill: none; stroke-linejoin: round; stroke: transparent; stroke-width: 0.6; cursor: grab }

.badge-area { fill: #fff; stroke: #24150c; stroke-width: calc(4px / var(--mark-scale)); stroke-linejoin: round; paint-order: stroke }

/* The finished picture moves over, to share the bench with the words beside it. */
.on-show-wide { translate: -4.5px 0; animation: move-over 0.9s 0.9s both }
.on-show-tall { translate: 0 1.6px; animation: move-over 0.9s 0.35s both }
@keyframes move-over { from { translate: 0 0 } }
