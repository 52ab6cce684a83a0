details { margin: 0; padding: 0; border: 0; font-size: 0.875rem }
summary { padding-block: 0.3rem; color: var(--primary-text) }
dl { display: grid; gap: 0.4rem; margin: 0.4rem 0 0 }
dl div { display: grid; grid-template-columns: 9.6rem 1fr; gap: 0.6rem }
dt, dd { margin: 0; line-height: 1.35 }
dd { color: var(--muted-foreground) }
code { padding: 0; border: 0; background: none; color: var(--foreground) }
