.controls, fieldset { display: grid; gap: 0.4rem }
fieldset { margin: 0; padding: 0; border: 0 }

/* The columns are measured in letters, which are larger on a touch screen. */
.setting { grid-template-columns: minmax(4.1em, auto) minmax(0, 1fr) minmax(4.1em, auto); align-items: center; gap: 0.1rem }
.setting input { grid-area: 1 / 2; width: 100%; margin: 0; accent-color: var(--water) }
.reading { grid-column: 3; color: var(--water); font-variant-numeric: tabular-nums; text-align: end; white-space: nowrap }
.clouds-left { color: var(--foreground) }
.send { height: 2.75rem; font-size: 1rem; font-weight: 700 }
.others { display: flex; gap: 0.4rem }
.others button { flex: 1; padding-inline: 0 }

/* On a phone the controls close up, so that the map and the buttons show together. */
@media (width < 56rem) {
  fieldset { gap: 0 }
  .controls { gap: 0.3rem }
}
