.journal { margin: 0; padding: 0; list-style: none }
li { display: grid; grid-template-columns: 28px minmax(0, 1fr); gap: 10px; margin: 0 0 12px }
p { margin: 0 }
.when { font-size: 11.5px; color: var(--faint) }
.headline { line-height: 1.3 }
.mark { display: grid; place-items: center; width: 28px; height: 28px; margin-top: 3px; border-radius: 50%; color: var(--faint); background: color-mix(in srgb, currentColor 13%, transparent) }
.sent { color: var(--primary-text) }
.readable { color: #3a9d6b }
.snow { color: var(--alarm) }
