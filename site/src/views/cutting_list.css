.cutting { container-type: inline-size }
.unit-note { display: none }
.description { white-space: normal; overflow-wrap: anywhere }

/* Every figure has to be whole, with no scrolling. So as the list narrows, all else gives way. */

/* On a tablet or in a small window, descriptions and spare room go, and headings and places may wrap. */
@container (max-width: 44rem) {
  .description { display: none }
  .cutting :global(table tr :is(th, td)) { padding-inline: 0.25rem }
  .cutting :global(th button) { flex-wrap: wrap; row-gap: 0 }
  .cutting :global(th:not([aria-sort$="ending"]) svg) { display: none }
  .cutting :global(td.place) { white-space: normal }
}

/* On a large phone, "mm" moves from each figure to the title, and a taper's widths take the dials' room. */
@container (max-width: 32rem) {
  .unit, .tapered .dial { display: none }
  .unit-note { display: inline }
}

/* On most phones, the cells close up, and a width's distance or a long code may take a second line. */
@container (max-width: 26rem) {
  .cutting :global(table tr :is(th, td)) { padding-inline: 0.12rem }
  .cutting :global(table tr > :first-child) { padding-inline-start: 0 }
  .cutting :global(table tr > :last-child) { padding-inline: 0.4rem 0 }

  /* The place takes two lines before a width does. */
  .tapered :global(td.place) { width: 0 }
  .widths li { flex-wrap: wrap }

  /* The other columns need this much. Only a very wide code in a wide font takes two lines. */
  .code { display: inline-block; max-width: calc(100cqw - 28ch); white-space: normal; overflow-wrap: break-word }
}

/* On the narrowest, down to 320 pixels, a straight tube's dials go too, and the type is smaller. */
@container (max-width: 22rem) {
  .dial { display: none }
  .cutting :global(table tr :is(th, td)) { font-size: 0.75rem }
}

/* A piece's widths go one under another, so that four of them fit a phone. */
.widths { margin: 0; padding: 0; list-style: none }
.widths li { display: flex; column-gap: 0.4em; justify-content: end; margin: 0 }
.at { min-width: 3.7em; text-align: start }

.angle { display: inline-flex; gap: 0.5rem; align-items: center }

/* Its stripes turn to the ply's angle. */
.dial {
  width: 1.15rem;
  height: 1.15rem;
  border-radius: 50%;
  background: repeating-linear-gradient(#12161b90 0 1px, var(--fiber) 1px 4px);
  print-color-adjust: exact;
}

.usage { display: flex; flex-wrap: wrap; gap: 0.25rem 1.75rem; margin: 0; padding: 0; list-style: none }
.usage li { margin: 0; font-size: 0.9rem }

@media print {
  header button { display: none }
  .tapered :global(tr) { break-inside: avoid }
}
