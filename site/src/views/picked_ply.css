/* Its height is kept when nothing is picked, so that a click doesn't move the section. */
.picked-ply {
  display: flex;
  flex-wrap: wrap;
  column-gap: 1rem;
  align-items: center;
  justify-content: space-between;
  min-height: calc(2.1rem + var(--widths-height, 0rem));
  margin-bottom: 0.6rem;
  font-size: 0.875rem;
}

.tapered { --widths-height: 1.4rem }
.widths { display: flex; flex-wrap: wrap; column-gap: 1.2em }

p { margin: 0 }
button { max-width: 100%; overflow: hidden; white-space: nowrap }
code { padding: 0; border: 0; background: none; white-space: pre }
mark { padding: 0 2px; border-radius: 3px; background: var(--foreground); color: var(--carbon) }

@media (max-width: 75rem) {
  .picked-ply { flex-direction: column; align-items: start; justify-content: center; min-height: calc(3.5rem + var(--widths-height, 0rem)) }
  button { padding-inline: 0 }
}

@media (max-width: 30rem) {
  .picked-ply { min-height: calc(4.6rem + var(--widths-height, 0rem)) }
  .tapered { --widths-height: 2.8rem }
}

@media print {
  .picked-ply { height: 0; min-height: 0; visibility: hidden }
}
