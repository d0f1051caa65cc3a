.presets { display: flex; flex-wrap: wrap; gap: 0.35rem }
.presets [aria-pressed="true"] { background: var(--primary); color: var(--primary-foreground) }

.share { display: grid; grid-template-columns: minmax(0, 1fr) auto minmax(0, 1fr); align-items: center; gap: 0.375rem 0.5rem }
.share span { grid-column: 1 / -1; font-weight: 500 }
.share :global(input) { min-width: 0; text-align: center }

.quorum { grid-template-columns: minmax(0, 3fr) minmax(0, 2fr); row-gap: 0.375rem }
.quorum small { grid-column: 1 / -1 }
.preview { padding: 0.6rem 0.75rem; border-radius: var(--radius); background: var(--paper) }

@media (max-width: 36rem) {
  .quorum { grid-template-columns: minmax(0, 1fr) }
}
