.stage-unheard { color: var(--faint) }
.stage-unconfirmed { color: var(--stale) }
.stage-confirmed { color: var(--good) }
.bar { display: flex; min-width: 90px; height: 8px }
.inward { background: var(--ink) }
.outward { border-radius: 0 4px 4px 0; background: #5e9fd8 }
.lesson { display: inline-grid; line-height: 1.2; white-space: nowrap }
.lesson small { font-size: 12px; color: var(--faint) }
