section { padding: 0 16px 12px; --background: var(--panel) }
.contents { display: grid; grid-template-columns: minmax(0, 1fr); gap: 10px; margin: 0; padding-top: 12px }

@media (min-width: 1000px) {
  section :global(td.chart) { width: 30% }
}
