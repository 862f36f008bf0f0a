ul { display: grid; gap: 0.5rem; margin: 0; padding: 0 }
.gauge { display: grid; grid-template-columns: auto 1fr auto; align-items: baseline; gap: 0.3rem 0.5rem }
strong { color: var(--petals) }
.condition, .amount { color: var(--haze); font-size: 0.8rem; font-variant-numeric: tabular-nums }
b { color: var(--foreground); font-size: 0.9rem }
.bar { grid-column: 1 / -1; position: relative; height: 0.5rem; border-radius: 1rem; background: var(--night) }
.window { position: absolute; inset-block: -0.2rem; border: 1.5px solid var(--petals); border-radius: 0.25rem }
.fill { height: 100%; border-radius: 1rem 0 0 1rem; background: var(--water) }
.flowering .fill { background: var(--petals) }
.flowering .condition { color: var(--petals) }
.flooded .fill { background: var(--flood) }
.flooded .condition { color: var(--flood) }
.totals { display: flex; justify-content: space-evenly; color: var(--haze); font-size: min(2.9vw, 0.8rem); white-space: nowrap }
.total b { font-size: 1.2em; font-variant-numeric: tabular-nums }
.total.flowering b { color: var(--petals) }
.total.flooded b { color: var(--flood) }

@media (min-width: 56rem) {
  .totals { display: none }
}

@media (forced-colors: active) {
  .bar { outline: 1px solid }
  .gauge .bar .fill { background: Highlight }
}
