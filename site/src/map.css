svg { display: block; width: 100%; background: var(--snow); user-select: none }
.scenery { transition: opacity 400ms }
.presumed { background: var(--hearsay) }
.presumed .scenery { opacity: 0.35 }

text { text-anchor: middle; fill: var(--ink) }
.name, .news { paint-order: stroke; stroke: var(--snow); stroke-width: 3.5; stroke-linejoin: round; pointer-events: none }
.name { font: 700 16px var(--font-heading) }
.name.town { font-size: 20px }
.news { font-size: 13px; fill: var(--faint) }
.news.stale { fill: var(--alarm); font-weight: 700 }

.verge { fill: none; stroke: transparent; stroke-width: 22 }
.road { fill: none; stroke: light-dark(#a08d70, #8d8068); stroke-width: 3; stroke-linecap: round }
.road.is-shut { stroke: var(--alarm); stroke-dasharray: 1 8 }
.plate { fill: var(--snow); stroke: light-dark(#a08d70, #8d8068); stroke-width: 2 }
.sign text { font-size: 13px; font-weight: 700; fill: #22303f }
.is-warned .plate { fill: #ffd979; stroke: #a86a12; stroke-width: 1 }
.is-shut .plate { fill: #b5312a; stroke: #fff }
.is-shut text { fill: #fff }

.selectable { cursor: pointer; outline: none }
.halo { fill: transparent }
.halo.ground { fill: light-dark(#fff, #35465b); stroke: light-dark(#c5d0da, #53667d) }
.selectable:is(:hover, :focus-visible, [aria-pressed="true"]) .halo { stroke: var(--primary-text); stroke-width: 2.5 }
.selectable:focus-visible .halo { stroke-dasharray: 5 3 }

.cover { fill: var(--panel); stroke: var(--subject); stroke-width: 1.5 }
.pages { fill: var(--subject) }
.parcel { fill: var(--subject); stroke: var(--snow); stroke-width: 0.7 }
.parcel.request { fill: var(--ink) }
.guess { opacity: 0.55 }
.storm { pointer-events: none }

/* On a phone the names are enlarged in place of the news, and the zoom buttons get a strip below. */
@media (max-width: 640px) {
  svg { box-sizing: content-box; padding-bottom: 36px }
  .name, .name.town { font-size: 25px; translate: 0 8px }
  .news { display: none }
}
