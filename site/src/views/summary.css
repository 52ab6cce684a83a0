.summary { display: flex; flex-wrap: wrap; gap: 0.75rem 2.5rem; margin: 0 }
dt { color: var(--muted-foreground); font-size: 0.8rem; font-weight: 400 }
dd { margin: 0; font-size: 1.55rem; font-weight: 650; line-height: 1.2; font-variant-numeric: tabular-nums }
small { color: var(--muted-foreground); font-size: 0.85rem; font-weight: 400 }

@media (max-width: 40rem) {
  .summary { column-gap: 1.5rem }
  dd { font-size: 1.2rem }
}
