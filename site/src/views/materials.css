.materials { display: grid; margin: 0 -0.5rem; padding: 0; list-style: none }
.materials li { margin: 0 }

.material {
  display: grid;
  grid-template-columns: minmax(2.6rem, auto) minmax(0, 1fr) auto;
  gap: 0.7rem;
  align-items: center;
  width: 100%;
  padding: 0.35rem 0.5rem;
  font-size: 0.9rem;
  line-height: 1.3;
  text-align: start;
  overflow-wrap: anywhere;
}

.material:hover { background: var(--accent) }
.material code { padding: 0.3rem; color: var(--primary-text); font-weight: 600; text-align: center }
.material small { display: block }
.material small, .material :global(svg) { color: var(--muted-foreground) }
.remove { margin-inline-end: auto }
