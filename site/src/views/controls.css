.controls, fieldset { display: grid; gap: 0.4rem }
fieldset { margin: 0; padding: 0; border: 0 }
.setting { grid-template-columns: 3.6rem 1fr 3.6rem; align-items: center; gap: 0.1rem }
.setting input { grid-area: 1 / 2; width: 100%; margin: 0; accent-color: var(--water) }
.reading { grid-column: 3; color: var(--water); font-variant-numeric: tabular-nums; text-align: end }
.clouds-left { color: var(--foreground) }
.send { height: 2.75rem; font-size: 1rem; font-weight: 700 }
.others { display: flex; gap: 0.4rem }
.others button { flex: 1; padding-inline: 0 }

/* On a phone the controls close up, so that the map and the buttons show together. */
@media (width < 56rem) {
  fieldset { gap: 0 }
  .controls { gap: 0.3rem }
}
