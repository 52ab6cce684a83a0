.strip { position: relative; display: flex; font-variant-numeric: tabular-nums }
.names { position: absolute; right: 100%; padding-right: 0.5rem; color: var(--muted-foreground) }
.names, .zone { display: grid; grid-template-rows: 1.5rem 1.5rem 2.1rem 2.1rem 1.5rem; gap: 2px }
.names > span { align-self: center; line-height: 1.1; text-align: right; white-space: nowrap }
.names small { font-size: 0.85em; opacity: 0.8 }
.names .tall small { display: block }

.zone {
  container-type: inline-size;
  flex: none;
  align-items: stretch;
  grid-template-columns: minmax(0, 1fr);
  min-width: 0;
  padding: 0;
  border-radius: 0;
  color: var(--foreground);
  font-size: inherit;
}

.zone > span {
  display: flex;
  gap: 0.25rem;
  align-items: center;
  justify-content: center;
  margin-inline: min(1px, 10cqw);
  overflow: hidden;
  background: #ffffff0a;
}

.zone > .name { border-radius: 4px 4px 0 0; background: #ffffff1a; font-weight: 650 }
.zone:hover > .name { background: #ffffff38 }
.zone[aria-pressed="true"] { background: none }
.zone[aria-pressed="true"] > .name { background: var(--foreground); color: var(--carbon) }
.zone > .bar { background: linear-gradient(to top, #3b4d61 calc(var(--share) * 100%), #ffffff0a 0) }
.zone > .verdict { border-radius: 0 0 4px 4px }
.zone > .balanced { background: #1c3d31; color: #7fe0b0 }
.zone > .unbalanced { background: #f5a623; color: var(--carbon); font-weight: 650 }
.zone > .bare { background: #ff6b6b; color: var(--carbon); font-weight: 650 }

/* A narrow zone keeps its bars and its colors, and leaves its figures to the table. */
@container (max-width: 88px) { .word { display: none } }
@container (max-width: 32px) { .figure { display: none } }
@container (max-width: 12px) { .name span, .verdict :global(svg) { display: none } }

@media print {
  .strip { display: none }
}
