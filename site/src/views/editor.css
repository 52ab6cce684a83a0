/* This box scrolls in place of the field, so that the highlights move with the code. */
.editor {
  --code-min-height: 13rem;
  --code-max-height: none;
  max-height: 55dvh;
  overflow: auto;
  border: 1px solid var(--input);
  border-radius: var(--radius);
  direction: ltr;
}

.editor:focus-within { border-color: var(--ring) }
.sheet { position: relative; width: max-content; min-width: 100% }
.sheet :global(.viewer-frame) { border: 0; border-radius: 0; outline: 0; box-shadow: none }

.sheet :global(.code-line .is-marked) {
  background: none;
  text-decoration: underline wavy var(--destructive) 1.5px;
  text-decoration-skip-ink: none;
  text-underline-offset: 2px;
}

mark, .sheet :global(:is(.code-lines, code, textarea)) {
  font: 13.5px/20px ui-monospace, "SF Mono", Menlo, Consolas, "DejaVu Sans Mono", monospace;
  tab-size: 1;
}

/* These sizes are those of the field's padding, its lines, and the space round its line numbers. */
mark {
  position: absolute;
  top: calc(0.5rem + (var(--line) - 1) * 20px);
  left: calc(1.75rem + (var(--gutter-digits) + var(--column)) * 1ch);
  padding: 0;
  border-radius: 3px;
  outline: 1.5px solid var(--ring);
  background: color-mix(in srgb, var(--ring) 22%, transparent);
  color: transparent;
  white-space: pre;
  pointer-events: none;
  scroll-margin: 2rem;
}
