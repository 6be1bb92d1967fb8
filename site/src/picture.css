.ring { fill: none; stroke: var(--chalk); stroke-width: 0.11; stroke-dasharray: 0 0.411; stroke-linecap: round; opacity: 0.55 }
.fired { filter: saturate(1.12) drop-shadow(0.08px 0.2px 0.16px #0008) }
.paint { fill: none; stroke: #2a140a; stroke-width: 0.24; stroke-linecap: round; stroke-linejoin: round }

/* On the bench, the picture goes through the kiln as it appears. */
:global(#board) .sky { transform-origin: 7px 6px; animation: dawn 1.1s 0.35s cubic-bezier(0.2, 0.9, 0.25, 1.08) both }
:global(#board) .fired { animation: fire 1.7s both }
:global(#board) .paint { animation: paint 0.6s 1.2s both }

@keyframes dawn { from { transform: scale(0.2) rotate(-40deg); opacity: 0 } }
@keyframes paint { from { opacity: 0 } }
@keyframes fire {
  0% { filter: saturate(1) brightness(1) drop-shadow(0 0 0 #f800) }
  35% { filter: saturate(1.7) brightness(1.4) drop-shadow(0 0 0.9px #ff8a2a) }
  100% { filter: saturate(1.12) brightness(1) drop-shadow(0.08px 0.2px 0.16px #0008) }
}
