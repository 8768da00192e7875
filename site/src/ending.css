section.panel { display: flex; flex-wrap: wrap; justify-content: space-between; align-items: center; gap: 12px 32px; padding: 14px 20px; outline: none; background: light-dark(#e7f1dc, #1f3025) }
h2, dd { font: 700 22px var(--font-heading) }
dl { display: flex; flex-wrap: wrap; gap: 8px 40px; margin: 0 }
dt { font-size: 12px; color: var(--faint) }
dd { margin: 0 }
