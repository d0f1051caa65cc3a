header { display: flex; flex-wrap: wrap; align-items: center; justify-content: space-between; gap: 0.25rem 1rem }
.answer { display: grid; grid-template-columns: minmax(0, 1fr); gap: 0.6rem; padding: 0 }
ol { margin: 0; padding: 0; list-style: none }
li { display: flex; align-items: center; gap: 0.75rem; padding-block: 0.45rem; border-top: 1px solid var(--line) }
li button { flex: none }

.partners { display: flex; flex: 1; flex-wrap: wrap; gap: 0.3rem; min-width: 0 }

.partner {
  padding: 0.1rem 0.55rem;
  border-radius: 0.8rem;
  background: color-mix(in oklab, var(--tone) 30%, var(--panel));
  overflow-wrap: anywhere;
}

.sum { color: var(--muted-foreground); white-space: nowrap; font-variant-numeric: tabular-nums }
