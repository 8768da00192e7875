.book::before { content: ""; display: inline-block; width: 6px; height: 12px; margin-right: 6px; vertical-align: -1px; border-radius: 1px; background: var(--subject) }

/* A gauge is drawn as a memory stick, with its plug on the right. */
.gauge { position: relative; display: flex; height: 22px; margin-right: 11px; padding: 2px; border: 1.5px solid var(--faint); border-radius: 6px 3px 3px 6px; background: var(--well) }
.gauge::after { content: ""; position: absolute; inset: 3px -11px 3px auto; width: 10px; border-radius: 0 2px 2px 0; background: var(--faint); opacity: 0.55 }
.gauge i { background: var(--subject); box-shadow: inset -1px 0 var(--well) }
.gauge i.request { background: var(--ink); box-shadow: none }
.unseen { border-style: dashed; background: repeating-linear-gradient(135deg, var(--well) 0 5px, transparent 0 10px) }

.manifest { margin: 2px 0 0; padding: 0; list-style: none; font-size: 13px }
.manifest li { margin: 1px 0 }
small, .leftovers { font-size: 12px; color: var(--faint) }
.why { margin: 0 0 0 12px; font-size: 12px; color: var(--stale) }
.leftovers { margin: 2px 0 0 }
.brought-back { margin: 2px 0 0; font-size: 12px; color: var(--stale) }

.pips { display: inline-flex; gap: 2px }
.pips i { width: 9px; height: 12px; border: 1px solid var(--subject); border-radius: 2px }
.pips .arrived { background: repeating-linear-gradient(135deg, var(--subject) 0 1.5px, transparent 0 3.5px) }
.pips .confirmed { background: var(--subject) }
.rush[aria-pressed="true"] { background: var(--primary); color: var(--primary-foreground) }

.verdict { font-weight: 600; color: var(--stale) }
.verdict-in_time, .verdict-on_course { color: var(--good) }
.verdict-missed, .verdict-at_risk { color: var(--alarm) }
