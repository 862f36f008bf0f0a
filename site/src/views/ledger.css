dt { color: var(--haze); font-size: 0.8rem }
.shares { display: flex; height: 0.5rem; overflow: hidden; border-radius: 1rem; background: var(--night) }
dl { display: grid; grid-template-columns: 1fr auto; margin: 0.4rem 0 0; line-height: 1.1rem }
dt, dd { margin: 0 }
dd { font-size: 0.85rem; text-align: end; font-variant-numeric: tabular-nums }
i { display: inline-block; width: 0.55rem; height: 0.55rem; margin-inline-end: 0.5rem; border-radius: 50% }

/* A place has the same color in the bar and beside its figure. */
.in_cloud { background: #f2f5ff }
.on_ground { background: #3aaef8 }
.in_cactuses { background: #5cc47c }
.soaked_in { background: #e2b070 }
.off_map { background: #6f769f }

/* Only its color ties a part of the bar to its figure, so that stays, with an edge round it. */
@media (forced-colors: active) {
  .shares { height: 0.75rem; border: 1px solid }
  .shares div { forced-color-adjust: none; outline: 1px solid CanvasText }
  i { forced-color-adjust: none; box-sizing: content-box; border: 1px solid CanvasText }

  /* The cloud's white would pass for an empty bar in a light theme. */
  .in_cloud { background: CanvasText }
}
