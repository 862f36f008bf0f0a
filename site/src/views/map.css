.map { position: relative; aspect-ratio: var(--map-shape); user-select: none }
.aiming { cursor: crosshair; touch-action: pinch-zoom }
canvas { position: absolute; inset: 0; width: 100%; height: 100% }

.tag {
  position: absolute;
  translate: -50% 0;
  padding: 0 0.6em;
  border-radius: 1em;
  background: rgb(23 26 48 / 0.85);
  color: var(--petals);
  font-size: clamp(0.55rem, 1vw, 0.8rem);
  font-weight: 700;
  pointer-events: none;
}

/* The key lies along the model's cut face. Its swatches match aiming.stet and water.stet. */
.map-key { position: absolute; inset: auto 0 1.6%; display: flex; flex-wrap: wrap; justify-content: center; font-size: clamp(0.6rem, 1vw, 0.75rem); pointer-events: none }
.map-key span { display: flex; align-items: center; gap: 0.35em; padding: 0 0.5em; background: rgb(23 26 48 / 0.85); white-space: nowrap }
i { width: 0.7em; height: 0.7em; border-radius: 50% }
.forecast { background: #ffe08a }
.logged { width: 1.2em; height: 2px; border-radius: 0; background: white }
.rained { background: #55bcff }
.damp { width: 1.4em; height: 1em; border: 0.2em solid #f2cf94; background: #5a4230 }

/* The canvas keeps its colors. So the cloud still needs a sky, and the swatches keep theirs too. */
@media (forced-colors: active) {
  .land { forced-color-adjust: none; background: linear-gradient(transparent, #3d5087 10%) }
  i { forced-color-adjust: none; box-sizing: content-box; border: 2px solid var(--night) }
}
