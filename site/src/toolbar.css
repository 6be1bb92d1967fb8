/* The rows have fixed heights, or a longer remark would shrink the bench in the middle of a drag. */
footer {
  display: grid;
  grid-template: "allowance coach tools" 54px / auto minmax(0, 1fr) auto;
  align-items: center;
  gap: 6px 28px;
}

p { margin: 0 }

.allowance { grid-area: allowance; display: grid; gap: 4px; min-width: 150px; color: #cdbfae }
.allowance p { white-space: nowrap; font-variant-numeric: tabular-nums }
.allowance strong { color: var(--chalk); font-size: 1.15em }
.none-left strong { color: var(--gold) }

.chips { display: flex; gap: 4px }
.push { width: 9px; height: 14px; border-radius: 2px; background: #df8658; transition: 0.25s }
.push.spent { background: #ffffff26; transform: skewX(-24deg) }

.coach { grid-area: coach; text-align: center; line-height: 1.3 }
#headline { font: 600 1.2rem / 1.25 var(--font-heading); white-space: pre-wrap; overflow-wrap: anywhere }
#headline.crowded { font-size: 1rem; line-height: 1.1 }
#detail { color: #cdbfae }

.tools { grid-area: tools; display: flex; gap: 10px }
.tools > div { display: flex; padding: 2px; border-radius: 12px; background: #ffffff0d }

.tool {
  flex: 1;
  flex-direction: column;
  gap: 3px;
  min-width: 64px;
  height: 50px;
  padding: 0 6px;
  color: var(--chalk);
  font-size: 0.75rem;
  white-space: nowrap;
}

.tool :global(svg) { width: 20px; height: 20px }
.back { flex: 1; height: 44px; padding-inline: 28px }
.tool:disabled { opacity: 0.35 }

@media (max-width: 1150px) {
  footer { column-gap: 14px }
  #headline { font-size: 1.05rem }
  #headline.crowded { font-size: 0.8rem; line-height: 1.1 }
  #detail { font-size: 0.8rem; line-height: 1.2 }
  .tool { min-width: 58px; padding: 0 2px }
}

@media (max-width: 960px) and (orientation: landscape) {
  footer { grid-template-rows: 46px }
  .allowance { min-width: 0; font-size: 0.8rem }
  .chips { gap: 2px }
  .push { width: 5px; height: 10px }
  #headline { font-size: 0.9rem; line-height: 1.1 }
  #detail { font-size: 0.72rem; line-height: 1.1 }
  .tools { gap: 4px }
  .tool { min-width: 38px; height: 42px }
  .tool span { position: absolute; width: 1px; overflow: hidden; opacity: 0 }
}

@media (orientation: portrait) {
  footer { grid-template: "allowance" 20px "coach" 50px "tools" 54px / minmax(0, 1fr); row-gap: 4px }
  .allowance { display: flex; align-items: center; justify-content: center; gap: 12px; font-size: 0.85rem }
  .chips { gap: 3px }
  .push { width: 7px; height: 12px }
  .tools { gap: 6px }
  .tools > div { flex: 1 }
  .tool { min-width: 0; font-size: 0.68rem }
}

@media (max-width: 960px) and (orientation: landscape), (max-width: 380px) {
  .crowded + #detail { display: none }
}
