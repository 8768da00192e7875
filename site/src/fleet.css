.fleet { display: grid; grid-template-columns: repeat(6, minmax(0, 1fr)); gap: 12px }
button { display: grid; grid-template-columns: minmax(0, 1fr); align-content: start; gap: 6px; padding: 10px 12px; text-align: start }
button:hover, button[aria-pressed="true"] { border-color: var(--primary-text) }
.title { display: flex; flex-wrap: wrap; align-items: center; gap: 0 6px }
small { margin-left: auto; font-size: 11px; color: var(--faint); font-variant-numeric: tabular-nums }
.doing { overflow: hidden; text-overflow: ellipsis; white-space: nowrap; font-size: 12.5px; color: var(--faint) }
.trouble { color: var(--alarm); font-weight: 600 }

@media (max-width: 1270px) {
  .fleet { grid-template-columns: repeat(3, minmax(0, 1fr)) }
}

@media (max-width: 640px) {
  .fleet { grid-template-columns: repeat(2, minmax(0, 1fr)) }
  small { display: none }
  .doing { min-height: 2lh; white-space: normal }
}
