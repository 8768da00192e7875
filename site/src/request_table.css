.stage-unheard { color: var(--faint) }
.stage-unconfirmed { color: var(--stale) }
.stage-confirmed { color: var(--good) }
.bar { display: flex; min-width: 140px; height: 8px }
.inward { background: var(--ink) }
.outward { border-radius: 0 4px 4px 0; background: #5e9fd8 }
