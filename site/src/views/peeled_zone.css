/* On a phone it scrolls, since its labels would be too small to read. */
.scroller { overflow-x: auto }
svg { display: block; width: 100%; min-width: 33rem; max-height: 18rem; direction: ltr }
.sleeve { cursor: pointer }
.core { --fiber: #77828f }
.side { fill: var(--fiber) }
.sleeve:hover .side, .picked .side { fill: color-mix(in srgb, var(--fiber) 70%, white) }
.face { fill: color-mix(in srgb, var(--fiber) 45%, black) }
.fibers { fill: none; stroke: var(--carbon); stroke-opacity: 0.55; stroke-width: 1 }
.picked .shade { stroke: white; stroke-width: 2.5; stroke-linejoin: round }

text { fill: var(--foreground); font-size: 12px; font-weight: 600; text-anchor: middle }
.code { fill: var(--muted-foreground); font-size: 10px; font-weight: 400 }
.unpartnered text { fill: #f5a623 }
.unpartnered .angle { text-decoration: underline }
