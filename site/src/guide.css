.guide { width: min(620px, 94vw); max-width: none }
article { display: grid; gap: 4px }
h2 { font: 700 22px var(--font-heading); outline: none }
p { margin: 0 0 8px }
button { justify-self: end; margin-top: 8px }
