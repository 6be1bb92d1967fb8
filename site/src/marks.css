path { stroke-linecap: round; stroke-linejoin: round }

.overlap { fill: url(#hatch); pointer-events: none; animation: appear 0.3s both }
.hatch-ground { fill: #2a0a10 }
.hatch-line { fill: #ff6b7d }
@keyframes appear { 0%, 40% { opacity: 0 } }

.hint-place, .hint-shape, .hint-room, .hint-arrow { stroke: var(--hint); pointer-events: none; animation: appear 0.3s both }
.hint-place { fill: var(--hint); fill-opacity: 0.35; stroke-width: 0.09 }
.hint-shape { fill: none; stroke-width: 0.1; stroke-dasharray: 0.22 0.24; filter: drop-shadow(0 0 0.05px #000) }
.hint-room, .hint-arrow { fill: none; filter: drop-shadow(0 0 0.05px #000) }
.hint-room { stroke-width: 0.07 }
.hint-arrow { stroke-width: 0.14 }

text {
  font-family: var(--font-sans);
  font-weight: 600;
  text-anchor: middle;
  dominant-baseline: central;
  text-rendering: geometricPrecision;
  pointer-events: none;
}
