.controls, fieldset { display: grid; gap: 0.6rem }
fieldset { margin: 0; padding: 0; border: 0 }
.setting { grid-template-columns: 1fr auto; gap: 0.1rem }
.setting input { grid-column: 1 / -1; width: 100%; margin: 0; accent-color: var(--water) }
.reading { color: var(--water); font-variant-numeric: tabular-nums }
.clouds-left { color: var(--foreground) }
.send { height: 2.75rem; font-size: 1rem; font-weight: 700 }
.others { display: flex; gap: 0.4rem }
.others button { flex: 1; padding-inline: 0 }

/* On a phone each setting takes one line, so that the map and the button show together. */
@media (width < 56rem) {
  .setting { grid-template-columns: 4rem 1fr 4rem; align-items: center }
  .setting input { grid-area: 1 / 2 }
  .reading { grid-column: 3; text-align: end }
}
