.sand { fill: light-dark(#f1e7d0, #2c2f33) }
.highland { fill: light-dark(#dfe8ef, #223144) }
.contour, .river, .dune { fill: none; stroke-linecap: round }
.contour { stroke: light-dark(#dde5eb, #263444); stroke-width: 1.5 }
.river { stroke: light-dark(#c0daec, #2b4763); stroke-width: 3 }
.lake { fill: light-dark(#cbe2f2, #2b4763) }
.dune { stroke: light-dark(#d8c391, #57503f); stroke-width: 1.6 }
.rock { fill: light-dark(#b9c8d6, #40546b) }
.shade { fill: light-dark(#98acc0, #31435a) }
.cap { fill: light-dark(#fff, #a9bacd) }
.larch { fill: light-dark(#9bb5a8, #39564e) }
.ger { fill: var(--panel); stroke: light-dark(#a9b4bf, #56667a) }
text { font: italic 12px var(--font-heading); fill: var(--faint); text-anchor: middle; opacity: 0.8 }

.wall, .roof, .bus, .truck { stroke: #22303f; stroke-width: 1.2; stroke-linejoin: round }
.wall { fill: #fff8ea }
.roof { fill: #b9503a }
.roof.grand { fill: #2b7568 }
.lamp { fill: #f3b73c }
.door { fill: #1f5f9e }
.bus { fill: #f6c445 }
.truck { fill: #3f7f8c }
.glass { fill: #f4fbff }
.letter { fill: #fff; stroke: #3f7f8c }
.wheel { fill: #22303f; stroke: #edf2f5 }

.whiteout { fill: light-dark(#7c93b5, #c5d5ee); opacity: 0.22; filter: blur(12px) }
.cloud { fill: light-dark(#7f92ad, #8798b0); opacity: 0.92 }
.flake { fill: #fff; stroke: #7f92ad; stroke-width: 0.6; translate: -3px 14px }

@media (prefers-reduced-motion: no-preference) {
  .flake { animation: fall 1820ms linear infinite }
}

@keyframes fall {
  from { translate: 0 0 }
  80% { opacity: 1 }
  to { translate: -14px 48px; opacity: 0 }
}
