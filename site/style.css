@import "stet/look";

@palette { color: #d9744a; gray: warm }

:root {
  --radius: 10px;
  --font-heading: "Iowan Old Style", "Palatino Linotype", Palatino, Georgia, "Liberation Serif", serif;
  --chalk: #f3ead8;
  --gold: #ffd274;
  --hint: #6fd3ff;
  --wood: #211915;
}

body { background: var(--wood) }

.studio h2 { font-family: var(--font-heading) }

/* A question may quote a figure's name. */
dialog.confirm { white-space: pre-wrap; overflow-wrap: anywhere }

.studio {
  display: grid;
  grid-template: auto minmax(0, 1fr) auto / minmax(0, 1fr);
  gap: 10px;
  height: 100dvh;
  min-height: 340px;
  padding: 10px 16px 12px;
  background: var(--wood);
  color: var(--chalk);
}

.stage {
  position: relative;
  overflow: hidden;
  border-radius: 18px;
  background: radial-gradient(ellipse at 50% 40%, #3a4846, #28322f 85%);
  box-shadow: inset 0 0 0 1px #ffffff12, inset 0 2px 30px #0005;
}

@media (max-width: 560px), (max-height: 480px) {
  .studio { gap: 6px; padding: 6px 8px 8px }
}

@media (prefers-reduced-motion: reduce) {
  *, ::before, ::after { animation: none !important; transition: none !important }
}
