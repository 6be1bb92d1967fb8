.cutting { grid-row: 2 / -1; display: grid; grid-template: minmax(0, 1fr) / minmax(0, 1fr) 300px; gap: 8px 20px }

p { margin: 0 }

#squares {
  display: block;
  width: 100%;
  height: 100%;
  border-radius: inherit;
  outline: none;
  cursor: crosshair;
  touch-action: none;
  user-select: none;
  -webkit-user-select: none;
}

#squares:focus-visible { outline: 2px solid #f3ead866; outline-offset: -2px }
#squares.removing { cursor: default }
#cursor { position: absolute; right: 12px; bottom: 0; color: #cdbfae; font-size: 0.7rem; pointer-events: none }

path { stroke-linecap: round; stroke-linejoin: round }
.ground { fill: #0d1413; opacity: 0.5 }
.dots { stroke: var(--chalk); stroke-width: 0.12; opacity: 0.55; pointer-events: none }
.halo { fill: none; stroke: transparent; stroke-width: 0.6 }
.removing .part, .removing .halo { cursor: pointer }
.removing .part { opacity: 0.75 }
.removing .part:hover { opacity: 0.4 }

.only-turned, .corners { pointer-events: none }
.only-turned circle { fill: #24150c }
.only-turned path { fill: none; stroke: var(--chalk); stroke-width: 0.07 }

.picked { fill: none; stroke: var(--gold); stroke-width: 0.16; pointer-events: none }

.thread { fill: none; stroke: var(--gold); stroke-width: 0.09 }
.slack { stroke-width: 0.05; stroke-dasharray: 0.12 0.16 }
.corner { fill: var(--gold); stroke: #1b1410; stroke-width: 0.05 }
.cursor { fill: none; stroke: var(--chalk); stroke-width: 0.06 }

.panel { display: grid; align-content: center; gap: 14px; min-width: 0 }

/* Its height is fixed, or a longer remark would move the board and the buttons between two taps. */
.coach { display: grid; align-content: center; gap: 2px; height: 130px; line-height: 1.3 }
#headline { font: 600 1.2rem / 1.2 var(--font-heading) }
#detail { color: #cdbfae }
.complaint { color: #ff9aa6 }

.clays { display: grid; grid-template-columns: repeat(6, minmax(0, 1fr)); gap: 4px }
.swatch { height: 44px; padding: 7px; border-radius: 10px }
.swatch svg { display: block; width: 100%; height: 100% }
.swatch[aria-pressed="true"] { box-shadow: inset 0 0 0 2px var(--gold) }

.tools { display: flex; padding: 2px; border-radius: 12px; background: #ffffff0d }
.tools button { flex: 1; flex-direction: column; gap: 3px; height: 50px; padding: 0; color: var(--chalk); font-size: 0.75rem }
.tools button:disabled { opacity: 0.35 }
.tools button[aria-pressed="true"] { color: var(--gold); box-shadow: inset 0 0 0 2px var(--gold) }

form { display: grid; grid-template-columns: minmax(0, 1fr) auto; align-items: center; gap: 6px }

@media (orientation: portrait) {
  .cutting { grid-template: minmax(0, 1fr) auto / minmax(0, 1fr) }
  .panel { width: min(100%, 480px); margin-inline: auto; text-align: center }
}

@media (orientation: portrait), (max-height: 480px) {
  .panel { gap: 6px }
  .coach { height: 72px }
  #headline { font-size: 1rem; line-height: 1.1 }
  #detail { font-size: 0.8rem; line-height: 1.15 }
  .tools button { height: 44px }
}
