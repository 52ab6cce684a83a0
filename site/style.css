@import "stet/look";

@palette { color: #0e8f88; gray: cool }

:root {
  --radius: 7px;
  --font-size: 15px;
  --carbon: #12161b;
}

h2 { margin: 0; font-size: 1rem }
h2 small { margin-inline-start: 0.4rem; color: var(--muted-foreground); font-size: 0.8rem; font-weight: 400; letter-spacing: 0 }
.footnote { margin: 0; color: var(--muted-foreground); font-size: 0.8rem }

.fields { display: grid; grid-template-columns: repeat(3, minmax(0, 1fr)); gap: 0.6rem; align-items: start }
.tube-name { gap: 0.2rem; font-size: 0.8rem }
.tube-name input { width: 100%; font-size: 0.95rem }

/* The last two fields are the rule for edges, which stays on one row. */
.tube-fields > :nth-last-child(2) { grid-column-start: 1 }

.misfit { grid-column: 1 / -1; margin: 0; font-size: 0.8rem }

.workspace { display: grid; grid-template-columns: minmax(0, 1fr); margin: 0; padding: 0 }
.bench, .results, .workspace section { display: flex; flex-direction: column; min-width: 0 }
.workspace section { gap: 0.6rem }
.bench { gap: 1.5rem; padding: 1rem 1.25rem; background: var(--sidebar) }
.preview { display: grid; grid-template-columns: minmax(0, 1fr); align-content: start; padding: 1rem 1.5rem 3rem }
.preview > * { grid-area: 1 / 1 }
.results { gap: 1.25rem; isolation: isolate; transition: opacity 0.15s, filter 0.15s }

/* The delay keeps the picture from flickering while a word is half typed. */
.results[inert] { opacity: 0.8; filter: grayscale(1); transition-delay: 0.4s }

/* It shares the results' cell, so it moves nothing, and stays in view for as long as they do. */
.out-of-date {
  position: sticky;
  z-index: 1;
  top: 0;
  place-self: start end;
  margin: 0;
  padding: 0.6rem 1rem;
  border: 1px solid var(--background);
  border-radius: var(--radius);
  background: var(--foreground);
  color: var(--background);
}

/* With no results to lie on, it takes their place. */
.out-of-date:only-child { position: static; justify-self: center; margin-block: 0 }

@media screen and (min-width: 60rem) {
  .app { display: flex; flex-direction: column; height: 100dvh }
  main { flex: 1; min-height: 0 }
  .workspace { grid-template: minmax(0, 1fr) / clamp(23rem, 30vw, 30rem) minmax(0, 1fr); height: 100% }
  .bench, .preview { overflow-y: auto }
  .bench { border-inline-end: 1px solid var(--border) }
}

/* The drawings are on dark panels, whether the page is light or dark. */
.panel {
  margin: 0;
  padding: 0.9rem 1.25rem 1rem;
  border: 1px solid var(--border);
  border-radius: 12px;
  background: var(--carbon);
}

/* A ply has the color of its direction, wherever it's shown. */
.fiber-along { --fiber: #f0b544 }
.fiber-plus { --fiber: #3cc6b5 }
.fiber-minus { --fiber: #9496f5 }
.fiber-hoop { --fiber: #d5dce4 }
.fiber-woven { --fiber: #7797b8 }

.swatch {
  display: inline-block;
  width: 0.75em;
  height: 0.75em;
  margin-inline-end: 0.45em;
  border-radius: 2px;
  background: var(--fiber);
}

.workspace table { font-size: 0.9rem; font-variant-numeric: tabular-nums }
.workspace tbody td { height: auto; padding-block: 0.35rem }
.printed-heading { display: none }

/* In one column, the preview comes straight after the code, and the settings after that. */
@media screen and (max-width: 59.99rem) {
  .bench { display: contents }
  .bench > section { order: 1; padding: 1rem; background: var(--sidebar) }
  .bench > .layup { order: 0 }

  /* A ply's label may stick out of the section, and mustn't make the page scroll sideways. */
  .preview { padding: 2rem 1rem; overflow-x: clip }

  /* Two lines of it fit in the padding on either side of the results. So it's whole before they
     come into view and until they've left, and it reaches no field. */
  .out-of-date { justify-self: center; margin-block: -3rem; padding: 0.25rem 0.75rem; font-size: 0.85rem; line-height: 1.25 }
}

@media (max-width: 40rem) {
  .panel { margin-inline: -0.6rem; padding-inline: 0.6rem 0.9rem }
  .workspace table :is(th, td) { padding-inline: 0.25rem; font-size: 0.8rem }
}

@media print {
  .top-bar, .bench, .peeled, .results[inert] { display: none !important }
  .workspace, .preview, .results { display: block }
  .workspace .results > * { margin-block-end: 1rem }
  .preview { padding: 0 }
  .out-of-date { position: static; justify-self: center; background: none; color: inherit }
  .printed-heading { display: block }
  .printed-heading h2 { margin-block-end: 0.5rem; font-size: 1.4rem }
  .printed-heading pre { white-space: pre-wrap }
  .workspace table :is(th, td) { padding-inline: 0.2rem; font-size: 0.7rem }

  .panel {
    --foreground: #111;
    --muted-foreground: #555;
    padding-inline: 0 1rem;
    border: 0;
    background: none;
    break-inside: avoid;
    print-color-adjust: exact;
  }
}
