.pair { white-space: nowrap; color: var(--faint) }
.pair b { color: var(--ink) }
.known { padding: 1px 6px; border-radius: 5px; background: var(--hearsay); color: var(--stale) }
.stale { color: var(--alarm); font-weight: 700 }

.dots { position: relative; display: block; min-width: 160px; height: 20px; margin-inline: 5px; background: linear-gradient(var(--rule) 0 0) center / 100% 1px no-repeat }
.tick { position: absolute; height: 100%; border-left: 1px solid var(--rule) }
.dots i { position: absolute; width: 10px; height: 10px; margin-left: -5px; border: 1.5px solid var(--primary-text); border-radius: 50%; background: var(--panel) }
.dots .confirmed { background: var(--primary-text); opacity: 0.6 }
