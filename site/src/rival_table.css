small { margin-right: 3px; font-size: 11.5px; font-weight: 700 }
.sooner { color: var(--good) }
.later { color: var(--alarm) }
