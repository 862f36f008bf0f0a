dt { color: var(--haze); font-size: 0.8rem }
.shares { display: flex; height: 0.5rem; overflow: hidden; border-radius: 1rem; background: var(--night) }
dl { display: grid; grid-template-columns: 1fr auto; margin: 0.4rem 0 0; line-height: 1.1rem }
dt, dd { margin: 0 }
dd { font-size: 0.85rem; text-align: end; font-variant-numeric: tabular-nums }
i { display: inline-block; width: 0.55rem; height: 0.55rem; margin-inline-end: 0.5rem; border-radius: 50% }
