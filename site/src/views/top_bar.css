.top-bar {
  display: flex;
  flex-wrap: wrap;
  gap: 0.25rem 1.5rem;
  align-items: center;
  min-height: 3.4rem;
  padding: 0.4rem 1.25rem;
  /* Two crossed sets of stripes make a faint twill. */
  background:
    repeating-linear-gradient(45deg, #ffffff08 0 4px, transparent 4px 8px),
    repeating-linear-gradient(-45deg, #00000040 0 4px, transparent 4px 8px),
    var(--carbon);
}

h1 { display: flex; gap: 0.5rem; align-items: center; margin: 0; font-size: 1.15rem }
h1 :global(svg) { color: #f0b544 }
.actions { display: flex; gap: 0.25rem; margin-inline-start: auto }
.tube-tabs { flex: 1 1 0; min-width: 0; margin: 0; border: 0; box-shadow: none; overflow-x: auto; white-space: nowrap }

@media (max-width: 40rem) {
  .tube-tabs { order: 1; flex-basis: 100% }
}
