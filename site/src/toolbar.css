.toolbar { display: flex; flex-wrap: wrap; align-items: center; gap: 8px }
.clock { width: 140px; margin-right: 8px; font-variant-numeric: tabular-nums }
.clock p { display: flex; justify-content: space-between; align-items: baseline; margin: 0; color: var(--faint) }
.clock b { font: 700 20px var(--font-heading); color: var(--ink) }
progress { display: block; width: 100%; height: 4px; margin-top: 3px }
.play { min-width: 92px }

@media (max-width: 640px) {
  .toolbar { gap: 6px }
  .clock { width: 112px; margin: 0 }
  button { padding-inline: 8px }
  .play { min-width: 82px }
}
