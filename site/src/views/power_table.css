.counts :global(tr) { --row-background: var(--panel) }
.counts :global(th) { background: var(--panel) }

.who { font-weight: 550; white-space: normal; overflow-wrap: anywhere }

.who::before {
  content: "";
  display: inline-block;
  width: 0.65rem;
  height: 0.65rem;
  margin-inline-end: 0.45rem;
  border-radius: 50%;
  background: var(--tone);
}

.meter { display: flex; justify-content: end; align-items: center; gap: 0.5rem; white-space: nowrap; font-variant-numeric: tabular-nums }
.well { flex: none; width: 4rem; height: 0.5rem; overflow: hidden; border-radius: 1rem; background: var(--line) }
.well span { display: block; height: 100%; background: var(--open); print-color-adjust: exact }
.footnote { font-size: 0.8125rem }
