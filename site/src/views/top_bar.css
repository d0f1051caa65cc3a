.bar {
  display: flex;
  align-items: center;
  gap: 0.15rem;
  padding: 0.4rem clamp(0.75rem, 2vw, 1.5rem);
  border-bottom: 1px solid var(--line);
  background: var(--panel);
}

.brand {
  display: flex;
  align-items: center;
  gap: 0.5rem;
  margin-inline-end: auto;
  color: var(--for);
  font: 600 1.05rem var(--font-heading);
  white-space: nowrap;
}

.divider { height: 1.25rem; margin-inline: 0.35rem; border-inline-start: 1px solid var(--line) }

/* Buttons are larger under a finger, and on a small phone there's room for nothing else. */
@media (max-width: 24rem) and (pointer: coarse) {
  .bar { justify-content: space-between; gap: 0 }
  .brand, .divider { display: none }
}

@media print {
  .bar { display: none }
}
