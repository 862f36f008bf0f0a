dt { color: var(--haze); font-size: 0.8rem }
.shares { display: flex; height: 0.5rem; overflow: hidden; border-radius: 1rem; background: var(--night) }
dl { display: grid; grid-template-columns: 1fr auto; margin: 0.4rem 0 0; line-height: 1.1rem }
dt, dd { margin: 0 }
dd { font-size: 0.85rem; text-align: end; font-variant-numeric: tabular-nums }
i { display: inline-block; width: 0.55rem; height: 0.55rem; margin-inline-end: 0.5rem; border-radius: 50% }

/* Only its color ties a part of the bar to its figure, so that stays, with an edge round it. */
@media (forced-colors: active) {
  .shares { height: 0.75rem; border: 1px solid }
  .shares div { forced-color-adjust: none; outline: 1px solid CanvasText }
  i { forced-color-adjust: none; box-sizing: content-box; border: 1px solid CanvasText }

  /* The cloud's white would pass for an empty bar in a light theme. */
  .shares div:first-child, dt:first-child i { background-color: CanvasText !important }
}
