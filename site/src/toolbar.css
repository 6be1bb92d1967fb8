footer {
  display: grid;
  grid-template: "allowance coach tools" / auto minmax(0, 1fr) auto;
  align-items: center;
  gap: 6px 28px;
  min-height: 54px;
}

p { margin: 0 }

.allowance { grid-area: allowance; display: grid; gap: 4px; min-width: 150px; color: #cdbfae }
.allowance p { white-space: nowrap; font-variant-numeric: tabular-nums }
.allowance strong { color: var(--chalk); font-size: 1.15em }
.none-left strong { color: var(--gold) }

.chips { display: flex; gap: 4px }
.push { width: 9px; height: 14px; border-radius: 2px; background: #df8658; transition: 0.25s }
.push.spent { background: #ffffff26; transform: skewX(-24deg) }

.coach { grid-area: coach; text-align: center; line-height: 1.3 }
#headline { font: 600 1.2rem / 1.25 var(--font-heading) }
#detail { color: #cdbfae }

.tools { grid-area: tools; display: flex; gap: 10px }
.tools > div { display: flex; padding: 2px; border-radius: 12px; background: #ffffff0d }

.tool {
  flex: 1;
  flex-direction: column;
  gap: 3px;
  min-width: 64px;
  height: 50px;
  padding: 0 6px;
  color: var(--chalk);
  font-size: 0.75rem;
  white-space: nowrap;
}

.tool :global(svg) { width: 20px; height: 20px }
.tool:disabled { opacity: 0.35 }
