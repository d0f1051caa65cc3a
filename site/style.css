@import "stet/look";

@palette { color: #0f6c75; gray: warm }

:root {
  --radius: 8px;
  --font-heading: "Iowan Old Style", "Palatino Linotype", Palatino, Charter, Georgia, serif;
  --paper: light-dark(#f6f2e9, #171614);
  --panel: light-dark(#fffdf8, #211f1c);
  --line: light-dark(#e2dbcb, #38352f);

  /* Teal and brick red can be told apart with any common kind of colour blindness. */
  --for: light-dark(#0f6c75, #3fb8c2);
  --against: light-dark(#b23c28, #ee7158);
  --open: light-dark(#8a6200, #e6b93f);
}

/* An element that names a stance, and all that's in it, has that stance's colour as --tone. */
[data-stance="firmly_for"] { --tone: var(--for) }
[data-stance="leaning_for"] { --tone: light-dark(#7fc0c2, #2b7379) }
[data-stance="undecided"] { --tone: light-dark(#e2b23a, #e6b93f) }
[data-stance="leaning_against"] { --tone: light-dark(#eba592, #964b3c) }
[data-stance="firmly_against"] { --tone: var(--against) }
[data-stance="abstaining"] { --tone: light-dark(#7d7a8c, #9a97ab) }
[data-stance="absent"] { --tone: light-dark(#b5ad9b, #6b665b) }

html, body { background: var(--paper) }

main {
  display: grid;
  grid-template-columns: minmax(0, 1fr);
  gap: 1rem;
  max-width: 88rem;
  margin-inline: auto;
  padding: 1rem clamp(0.75rem, 2vw, 1.5rem) 3rem;
}

.heading { display: flex; flex-wrap: wrap; align-items: end; justify-content: space-between; gap: 0.5rem 2rem }
.heading hgroup { min-width: 0; overflow-wrap: anywhere }
.heading h1 { margin: 0; font-size: 1.75rem; line-height: 1.15 }
.heading .rules { display: flex; align-items: center; gap: 0.75rem }
.heading .rules button { flex: none }
.heading p { margin: 0; color: var(--muted-foreground) }

.panel {
  padding: 1rem 1.25rem;
  border: 1px solid var(--line);
  border-radius: 12px;
  background: var(--panel);
}

.panel.empty { padding-block: 3rem }
.overview { display: grid; grid-template-columns: minmax(0, 5fr) minmax(0, 6fr); align-items: center; gap: 1rem 2.5rem }

@media (max-width: 60rem) {
  .panel.empty { padding-block: 3rem }
.overview { grid-template-columns: minmax(0, 1fr) }
}

h2 { font-family: var(--font-heading) }
dialog { width: 33rem }
dialog h2 { margin: 0; font-size: 1.35rem; overflow-wrap: anywhere }
dialog textarea { min-height: 9rem; max-height: 16rem }
dialog p { margin: 0; overflow-wrap: anywhere }

/* On a phone, a toast would cover a long form's buttons. */
dialog.long .toasts { --toasts-inset: auto 1rem 6rem auto }

.pair { display: grid; grid-template-columns: repeat(2, minmax(0, 1fr)); align-items: start; gap: 0.75rem }

.findings { display: grid; grid-template-columns: repeat(auto-fit, minmax(min(32rem, 100%), 1fr)); align-items: start; gap: 1rem }
.findings .panel { display: grid; grid-template-columns: minmax(0, 1fr); gap: 0.6rem }
.findings h2 { margin: 0; font-size: 1.35rem; line-height: 2.5rem }
.findings p { margin: 0 }
