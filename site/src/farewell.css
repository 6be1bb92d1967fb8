/* It stands where the shelves were, which are empty by now. */
.farewell {
  position: absolute;
  top: 50%;
  left: 66%;
  display: grid;
  gap: 8px;
  width: min(24%, 270px);
  min-width: 160px;
  translate: 0 -50%;
  animation: rise 0.6s both;
}

@keyframes rise { from { opacity: 0; transform: translateY(12px) } }

.eyebrow { margin: 0; color: var(--gold); font-size: 0.75rem; letter-spacing: 0.12em; text-transform: uppercase }
h2 { margin: 0 0 10px; font-size: clamp(1.5rem, 3vw, 2.6rem); line-height: 1 }
h2 { --long-name-size: 0.7em }
.primary { height: auto; padding-block: 4px; line-height: 1.1; --long-name-size: 0.8em }
.others { display: grid; gap: 8px }

@media (orientation: portrait) {
  .farewell { top: 80%; left: 50%; width: min(86%, 320px); translate: -50% -50%; text-align: center }
  .others { grid-auto-flow: column; grid-auto-columns: 1fr }
  h2 { margin-bottom: 2px; font-size: 1.8rem }
}

/* A low window has room for three rows of buttons, so the last two share one. */
@media (orientation: landscape) and (max-height: 560px) {
  .farewell { left: min(66%, 100% - 184px); min-width: 176px }
  .others { grid-template-columns: 1fr 1fr }
  .others > :nth-last-child(3) { grid-column: span 2 }
}

/* Buttons that share a row may take two lines. */
@media (orientation: portrait), (max-height: 560px) {
  .others button { height: auto; padding: 4px; font-size: 0.875rem; line-height: 1.1; white-space: normal }
}

@media (max-width: 370px), (max-height: 380px), (orientation: portrait) and (max-height: 680px) {
  .farewell, .others { gap: 6px }
  .eyebrow { display: none }
  h2 { margin: 0; font-size: 1.4rem; --long-name-size: 0.75rem }
  h2:has(:global(.long)) { line-height: 0.6 }
  button { padding-inline: 8px; font-size: 0.875rem }
}
