@import "stet/look";

@palette { color: #1f5f9e; gray: neutral }

:root {
  --font-heading: "Iowan Old Style", "Palatino Linotype", Palatino, Georgia, serif;
  --font-size: 14px;
  --paper: light-dark(#f5f1e8, #14181f);
  --panel: light-dark(#fffdf9, #1c222b);
  --ink: light-dark(#22303f, #e6ebf1);
  --faint: light-dark(#566575, #a3b0bf);
  --rule: light-dark(#ddd5c5, #333c49);
  --well: light-dark(#e9e3d6, #2b333f);
  --secondary: var(--well);
  --muted: var(--well);
  --snow: light-dark(#edf2f5, #1d2937);
  --hearsay: light-dark(#f6edd6, #322d20);
  --good: light-dark(#23734b, #6fd3a0);
  --alarm: light-dark(#b5312a, #ff8d80);
  --stale: light-dark(#96590a, #f0b660);
}

html { scroll-padding-top: 90px }
html, body { background: var(--paper); color: var(--ink) }

.subject-exams { --subject: #d1495b }
.subject-health { --subject: #3a9d6b }
.subject-science { --subject: #3283cf }
.subject-languages { --subject: #e59a1c }
.subject-stories { --subject: #9263c9 }

.panel { background: var(--panel); border: 1px solid var(--rule); border-radius: 12px; min-width: 0 }
.hint { margin: 0; font-size: 12.5px; line-height: 1.4; color: var(--faint) }
h2 { margin: 0; font-size: 17px }
h3 { margin: 0; font: 600 13px var(--font-sans) }
dialog { background: var(--panel) }
