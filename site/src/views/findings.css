.findings { display: grid; gap: 0.4rem }

.finding {
  display: grid;
  grid-template-columns: auto 1fr;
  gap: 0.55rem;
  align-items: start;
  margin: 0;
  padding: 0.55rem 0.7rem;
  border-radius: var(--radius);
  font-size: 0.875rem;
  line-height: 1.35;
  text-align: start;
}

.finding :global(svg) { margin-top: 0.1rem }
.mistake { background: var(--destructive-soft); color: var(--destructive) }
