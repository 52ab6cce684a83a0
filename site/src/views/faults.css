.findings { display: grid; grid-auto-rows: max-content; gap: 0.4rem; max-height: 16rem; overflow-y: auto }

.finding {
  display: grid;
  grid-template-columns: auto 1fr;
  gap: 0.55rem;
  align-items: start;
  margin: 0;
  padding: 0.55rem 0.7rem;
  border-radius: var(--radius);
  font-size: 0.875rem;
  line-height: 1.35;
  text-align: start;
}

.finding :global(svg) { margin-top: 0.1rem }
.mistake, .crowded, .bare { background: var(--destructive-soft); color: var(--destructive) }
.unbalanced { background: var(--warning-soft); color: var(--warning) }
.clear { background: var(--success-soft); color: var(--success) }
button.finding:hover { text-decoration: underline }
