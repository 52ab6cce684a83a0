.cutting { container-type: inline-size }
.unit-note { display: none }

@container (max-width: 44rem) {
  .description { display: none }
}

@container (max-width: 32rem) {
  .unit { display: none }
  .unit-note { display: inline }

  /* The other columns give way to a tapered piece's widths, or a trimmed one's longer place. */
  .tapered .dial { display: none }
  :is(.tapered, .trimmed) :global(th:not([aria-sort$="ending"]) svg) { display: none }
  :is(.tapered, .trimmed) :global(td:is(:nth-child(3), :nth-child(4))) { white-space: normal }
  :is(.tapered, .trimmed) :global(td:nth-child(3)) { overflow-wrap: anywhere }
}

/* A piece's widths go one under another, so that four of them fit a phone. */
.widths { margin: 0; padding: 0; list-style: none }
.widths li { display: flex; column-gap: 0.4em; justify-content: end; margin: 0 }
.at { min-width: 3.7em; text-align: start }

.angle { display: inline-flex; gap: 0.5rem; align-items: center }

/* Its stripes turn to the ply's angle. */
.dial {
  width: 1.15rem;
  height: 1.15rem;
  border-radius: 50%;
  background: repeating-linear-gradient(#12161b90 0 1px, var(--fiber) 1px 4px);
  print-color-adjust: exact;
}

.usage { display: flex; flex-wrap: wrap; gap: 0.25rem 1.75rem; margin: 0; padding: 0; list-style: none }
.usage li { margin: 0; font-size: 0.9rem }

@media print {
  header button { display: none }
  .tapered :global(tr) { break-inside: avoid }
}
