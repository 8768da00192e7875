section { padding: 0 16px 12px; --background: var(--panel) }
.contents { display: grid; grid-template-columns: minmax(0, 1fr); gap: 10px; margin: 0; padding-top: 12px }

@media (min-width: 1000px) {
  section :global(td.chart) { width: 30% }

  /* A long heading wraps, so that "What if?" fits a laptop. */
  section :global(thead button) { height: auto; padding-block: 6px; line-height: 1.2; text-align: inherit; white-space: normal }
}
