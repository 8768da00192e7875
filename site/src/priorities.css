.priorities { display: grid; gap: 16px }
section { display: grid; gap: 8px }
.subject { display: flex; flex: 1; align-items: center; gap: 8px }
.subject::before { content: ""; width: 9px; height: 18px; border-radius: 2px; background: var(--subject) }
.subject b { font-weight: 500 }
label { gap: 0; font-weight: 400 }
input[type="range"] { width: 100% }
.switch { gap: 8px; font-weight: 600 }
