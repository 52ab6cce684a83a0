/* The margins hold the names of the bends. */
.mandrel-outline { position: relative; height: 3.6rem; margin-block: 1.3rem }
svg { display: block; width: 100%; height: 100%; overflow: visible }
polygon { fill: #3a434e; stroke: var(--muted-foreground); vector-effect: non-scaling-stroke }

.name, .diameter { position: absolute; top: 50%; translate: 0 -50%; white-space: nowrap }
.name { right: 100%; padding-right: 0.5rem; color: var(--muted-foreground) }
.diameter { padding-inline: 0.25rem; border-radius: 3px; background: #3a434e; color: white; font-weight: 600 }
.first { left: 0.3rem }
.last { right: 0.3rem }

.bend { position: absolute; inset-block: -0.2rem; left: calc(var(--share) * 100%); border-left: 1px dashed }

/* A name slides along its line, so that it stays inside the drawing at either end. */
.bend span { position: absolute; bottom: 100%; line-height: 1rem; translate: calc(var(--share) * -100%) 0; white-space: nowrap }
.below span { top: 100%; bottom: auto }

@media print {
  polygon { fill: #dfe3e8 }
  .diameter { background: #dfe3e8; color: var(--foreground) }
  .bend { color: var(--foreground) }
}
