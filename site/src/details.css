.details { display: grid; grid-template-columns: minmax(0, 1fr); gap: 16px }
header, section { display: grid; grid-template-columns: minmax(0, 1fr); gap: 5px }
p { margin: 0 }
.rows { display: grid; gap: 4px; margin: 0; padding: 0; font-size: 13px }
.rows li { display: flex; align-items: center; gap: 8px; margin: 0 }
.rows li > :global(:first-child) { flex: 1 }
.drive .rows li > :global(:first-child) { flex: 1 0 auto }
.queue li, .awaited li { flex-wrap: wrap; row-gap: 0; padding-top: 4px; border-top: 1px solid var(--rule) }
.queue li { scroll-margin-block: 12px }
.prospects { width: 100%; padding-left: 12px; font-size: 12px; color: var(--faint) }
.due { display: inline-block; color: var(--ink) }
.due.trouble { color: var(--alarm) }
small { font-size: 12px; color: var(--faint); text-align: end }
.shelf { display: flex; align-items: end; gap: 1.5px; height: 48px; padding: 0 4px; border-bottom: 5px solid #9b7950; border-radius: 0 0 3px 3px }
.shelf i { width: 13px; border-radius: 2px 2px 0 0; background: linear-gradient(transparent 5px, #fff8 0 7px, transparent 0) var(--subject) }
