/* There's room for the longest wording, so that the board doesn't jump as the verdict changes. */
.prospects { display: grid; align-content: center; gap: 0.7rem; min-height: 19.5rem }
.prospects[data-conditions="1"] { min-height: 22.5rem }
.prospects:is([data-conditions="2"], [data-conditions="3"]) { min-height: 25.5rem }

[data-tone="won"] { --ink: var(--for) }
[data-tone="lost"] { --ink: var(--against) }
[data-tone="open"] { --ink: var(--open) }

/* Trying a combination brings the focus here, and the seats should come into view with it. */
.verdict { outline: none; scroll-margin-top: 20rem }
.verdict h2 { margin: 0; color: var(--ink); font: 700 2.1rem/1.15 var(--font-heading) }
.verdict p { margin: 0.15rem 0 0 }

.scenarios { margin: 0; padding: 0; list-style: none }

.scenarios li {
  display: grid;
  grid-template-columns: 12.5rem minmax(0, 1fr) 6.5rem;
  align-items: center;
  gap: 0.2rem 0.75rem;
  padding-block: 0.5rem;
  border-top: 1px solid var(--line);
  line-height: 1.3;
}

.scenarios li:last-child { border-bottom: 1px solid var(--line) }
small { display: block; color: var(--muted-foreground); font-size: 0.8125rem }

.track { position: relative; display: flex; height: 0.75rem; margin-block: 0.3rem }
.segment { background: var(--tone); transition: flex-grow 0.3s; print-color-adjust: exact }

/* The ayes have to reach this post. */
.post {
  position: absolute;
  inset-block: -0.25rem;
  border-inline-start: 2px solid var(--foreground);
  outline: 1px solid var(--panel);
  translate: -1px;
  transition: left 0.3s;
}

.result { text-align: end; white-space: nowrap }
.score { font: 600 1.2rem/1.1 var(--font-heading); font-variant-numeric: lining-nums }
.outcome { color: var(--ink); font-weight: 650 }
.missed { grid-column: 1 / -1; color: var(--ink) }

.quorum { display: flex; gap: 0.5rem; margin: 0; font-size: 0.875rem }
.quorum :global(svg) { flex: none; margin-top: 0.15rem }
.quorum[data-state="at_risk"] b { color: var(--open) }
.quorum[data-state="out_of_reach"] b { color: var(--against) }

@media (max-width: 36rem) {
  .scenarios li { grid-template-columns: minmax(0, 1fr) auto }
  .gauge { grid-area: 2 / 1 / auto / -1 }
}

@media (prefers-reduced-motion: reduce) {
  .segment, .post { transition: none }
}
