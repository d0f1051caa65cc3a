.hemicycle { position: relative; width: 100%; max-width: 36rem; margin: 0 auto; container-type: inline-size }
svg { display: block; width: 100%; height: auto }

path { fill: var(--tone); transition: fill 0.4s, opacity 0.15s }
path[data-stance="absent"] { fill: transparent; stroke: var(--tone); stroke-width: 1.25px; vector-effect: non-scaling-stroke }
.has-spotlight path:not(.lit) { opacity: 0.3 }

/* The caption stands on the floor of the chamber, and scales with it. */
figcaption {
  position: absolute;
  inset: auto 31% 0;
  display: grid;
  grid-template-columns: minmax(0, 1fr);
  color: var(--foreground);
  text-align: center;
  white-space: nowrap;
  pointer-events: none;
}

b { font: 600 7.5cqi/1.1 var(--font-heading); font-variant-numeric: lining-nums }
b.long { font-size: 5.5cqi }
small { overflow: hidden; color: var(--muted-foreground); font-size: max(3cqi, 0.75rem); text-overflow: ellipsis }
.ayes { color: var(--for) }
.noes { color: var(--against) }
