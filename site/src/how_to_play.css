.help { width: min(580px, 100vw - 16px); max-width: none }

header { display: flex; align-items: center; justify-content: space-between }
h2 { margin: 0; font-size: 1.4rem }
h3 { margin: 8px 0 10px; font: 600 1.2rem var(--font-heading) }
p { margin: 0 0 14px }

svg { display: block; flex: none; width: 100%; border-radius: 12px; background: #2f3b39 }
.dots { stroke: var(--chalk); stroke-width: 0.085; stroke-linecap: round; opacity: 0.3 }

.moves { display: grid; grid-template-columns: auto 1fr; gap: 8px 18px; margin: 0 0 14px }
.moves dt { color: var(--gold); font: 600 1.05rem / 1.3 var(--font-heading) }
.moves dd { margin: 0 }
