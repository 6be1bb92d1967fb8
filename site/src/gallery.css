.gallery { width: min(880px, 100vw - 16px); max-width: none }

header { display: flex; align-items: center; justify-content: space-between }
h2 { margin: 0; font-size: 1.4rem }

.levels { display: flex; flex-wrap: wrap; align-items: center; gap: 8px 16px }
.levels p { margin: 0; color: #cdbfae }

.cut { margin-inline-start: auto }

.figures { display: flex; flex-wrap: wrap; justify-content: center; gap: 10px; outline: none }

.nook { position: relative; display: grid; grid-template-columns: 100%; width: calc((100% - 40px) / 5) }
.options { position: absolute; top: 0; right: 0; border-radius: 14px }

.figure {
  display: grid;
  grid-template: auto 1fr auto / 100%;
  justify-items: center;
  gap: 4px;
  padding: 8px 8px 12px;
  border-radius: 14px;
  background: #2f3b39;
  color: var(--chalk);
  font: 600 1rem var(--font-heading);
  transition: background 0.15s;
}

.figure:hover { background: #3c4b48 }
.figure[aria-current] { box-shadow: inset 0 0 0 2px var(--gold) }
.figure svg { width: 100%; height: auto }
.title { max-width: 100%; text-align: center }

.blank { fill: #8b9892 }
.blank-markings { fill: none; stroke: #2f3b39; stroke-width: 0.3; stroke-linecap: round }

.medals { display: flex; gap: 4px }
.medal { width: 10px; height: 9px; border-radius: 2px; background: #ffffff26; transform: skewX(-24deg) }
.medal.won { background: var(--gold) }

.uncopied textarea { font-family: monospace; word-break: break-all }

@media (max-width: 640px) {
  .gallery { padding: 14px }
  .nook { width: calc((100% - 20px) / 3) }
  .figure { padding-inline: 4px; font-size: 0.9rem }
  .levels p { min-height: 3em; font-size: 0.85rem }
}
