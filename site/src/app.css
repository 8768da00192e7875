.page { max-width: 1480px; margin: 0 auto; padding: 0 20px 40px }
header { display: flex; flex-wrap: wrap; justify-content: space-between; align-items: center; gap: 10px 24px; padding-block: 12px; background: var(--paper) }
h1 { margin: 0; font-size: 26px; line-height: 1.15 }
hgroup p { margin: 0; color: var(--faint) }
main { display: grid; grid-template-columns: minmax(0, 1fr) 370px; gap: 12px }

.across { grid-column: 1 / -1; min-width: 0 }

/* The map sets the height of the row, and the side panel scrolls within it. */
aside { display: flex; flex-direction: column; contain: size; overflow: hidden }
.tab-row { flex: none; margin: 0; padding-inline: 16px }
.side { flex: 1; min-height: 0; overflow-y: auto; padding: 12px 16px }

.map { overflow: hidden }
.map-bar { display: flex; flex-wrap: wrap; justify-content: space-between; align-items: center; gap: 8px; padding: 6px 12px 6px 6px }
.legend { display: flex; flex-wrap: wrap; gap: 2px 12px; margin: 0; padding: 0; font-size: 12px; color: var(--faint) }
.legend li { display: flex; align-items: center; gap: 5px; margin: 0 }
.legend i { width: 8px; height: 8px; border-radius: 2px }
.legend .request { background: var(--ink) }
.legend .part { background: var(--subject) }
.legend .awaited { height: 15px; border: 1.5px solid var(--subject); background: linear-gradient(transparent 60%, var(--subject) 0) }
.legend .sign { width: 15px; height: 15px; border-radius: 50%; background: #ffd979; color: #22303f; font: 700 11px/15px var(--font-sans); text-align: center }
.legend .shut { background: #b5312a; color: #fff }

/* The button's room is kept, so that the map doesn't jump as it comes and goes. */
.alarm { display: flex; flex: 1 0 122px; align-items: center; min-width: 0; height: 32px }
.at-risk { flex: none; color: var(--alarm) }

/* The clock stays in reach from the tables. */
@media (min-width: 1200px) {
  header { position: sticky; top: 0; z-index: 5 }
}

@media (max-width: 1000px) {
  .page { padding-inline: 10px }
  main { grid-template-columns: minmax(0, 1fr) }
  aside { contain: none; height: 480px }
}
