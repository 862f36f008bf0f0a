.controls, fieldset { display: grid; gap: 0.6rem }
fieldset { margin: 0; padding: 0; border: 0 }
.setting { grid-template-columns: 1fr auto; gap: 0.1rem }
.setting input { grid-column: 1 / -1; width: 100%; margin: 0; accent-color: var(--water) }
.reading { color: var(--water); font-variant-numeric: tabular-nums }
.clouds-left { color: var(--foreground) }
.send { height: 2.75rem; font-size: 1rem; font-weight: 700 }
.others { display: flex; gap: 0.4rem }
.others button { flex: 1; padding-inline: 0 }
