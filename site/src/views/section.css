figcaption {
  display: flex;
  flex-wrap: wrap;
  gap: 0.25rem 1rem;
  align-items: baseline;
  justify-content: space-between;
  margin: 0;
  color: var(--foreground);
}

.legend { display: flex; flex-wrap: wrap; gap: 0 0.9rem; margin: 0; padding: 0; list-style: none }
.legend li { margin: 0; color: var(--muted-foreground); font-size: 0.8rem }

/* The margin holds the names of the rows, so that all of them share the tube's scale. */
.chart { position: relative; margin-left: 4.2rem; direction: ltr; font-size: 0.72rem }
.wall { position: relative }

/* The outlines' heights run upward, and SVG's run downward. */
.wall svg { position: absolute; width: 100%; height: 100%; overflow: visible; transform: scaleY(-1) }

.band {
  fill: var(--fiber);
  stroke: var(--carbon);
  stroke-width: 1px;
  stroke-linejoin: round;
  vector-effect: non-scaling-stroke;
  cursor: pointer;
  transition: fill-opacity 0.12s;
}

.band.dimmed { fill-opacity: 0.7 }
.band:hover { fill: color-mix(in srgb, var(--fiber) 70%, white) }
.outline { fill: none; stroke: white; stroke-width: 2px; vector-effect: non-scaling-stroke; pointer-events: none }
.wall svg:focus:not(:focus-visible) { outline: 0 }

.level { position: absolute; inset-inline: 0; border-top: 1px solid #ffffff14 }
.level span { position: absolute; right: 100%; padding-right: 0.5rem; translate: 0 -50%; white-space: nowrap }
.level span, .mandrel, .ruler { color: var(--muted-foreground) }

.label {
  position: absolute;
  container-type: inline-size;
  color: var(--carbon);
  font: 600 10px/1 var(--font-sans);
  text-align: center;
  white-space: nowrap;
  translate: -50% 50%;
  pointer-events: none;
}

@container (max-width: 46px) {
  .label span { display: none }
}

.mandrel {
  height: 1.7rem;
  background: linear-gradient(#3a434e, #20262e);
}

.mandrel span { position: absolute; right: 100%; padding: 0.55rem 0.5rem 0 }
.ruler { position: relative; height: 1.6rem }
.ruler span { position: absolute; padding-top: 0.4rem; translate: -50% 0 }
.ruler span::before { content: ""; position: absolute; top: 0; left: 50%; height: 5px; border-left: 1px solid }

/* A crowded place has a wavy line under it, as a misspelled word does, and a guide up the wall. */
.underlines { position: relative; pointer-events: none }
.underline { position: absolute; --alarm: #ff6b6b }

.underline::before {
  content: "";
  position: absolute;
  inset: calc(-1 * var(--wall-height)) -3px 0;
  border-inline: 1px dashed var(--alarm);
  background: #ff3b3b30;
}

.underline::after {
  content: "";
  position: absolute;
  inset: 2px -20px auto;
  height: 7px;
  background: var(--alarm);
  mask: url(./wave.svg) center / 10px 7px repeat-x;
}

.underline span {
  position: absolute;
  top: 10px;
  left: 50%;
  color: #ffa3a3;
  font-weight: 600;
  line-height: 1.2;
  white-space: nowrap;
  translate: -50% 0;
}
