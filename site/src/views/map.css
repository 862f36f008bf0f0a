.map { position: relative; aspect-ratio: 12 / 7; user-select: none }
.aiming { cursor: crosshair; touch-action: none }
canvas { position: absolute; inset: 0; width: 100%; height: 100% }

.tag {
  position: absolute;
  translate: -50% 0;
  padding: 0 0.6em;
  border-radius: 1em;
  background: rgb(23 26 48 / 0.85);
  color: var(--petals);
  font-size: clamp(0.55rem, 1vw, 0.8rem);
  font-weight: 700;
  pointer-events: none;
}
