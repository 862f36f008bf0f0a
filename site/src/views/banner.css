.banner { display: grid; grid-template-columns: 1fr auto; align-items: center; gap: 0 0.6rem; padding: 0.8rem 1rem 0 }
h2 { margin: 0; font-size: 1.5rem; white-space: nowrap }
p { margin: 0.1rem 0 0; font-size: 1rem; text-shadow: 0 1px 6px #1c2f55 }
.message { grid-area: 2 / 1 / 3 / -1 }
.flooded p, .out_of_clouds p, .won p { color: #ffe0ae; font-weight: 700 }
.vanes, .vane { display: flex; align-items: center; gap: 0.9rem; font-size: 0.8rem }
.vane { gap: 0.4rem }
.needle { display: grid; place-items: center; width: 1.7rem; height: 1.7rem; border-radius: 50%; background: #171a3080 }
.reward { display: flex; align-items: center; gap: 1rem; font-size: 2.6rem; line-height: 1; pointer-events: auto }
.reward button { height: 2.75rem; font-size: 1rem; font-weight: 700 }

@media (prefers-reduced-motion: no-preference) {
  .reward { animation: arrive 0.6s cubic-bezier(0.2, 1.4, 0.5, 1) }
}

@keyframes arrive { from { opacity: 0; translate: 0 1.5rem } }

/* The banner keeps one height, so that the buttons below it don't move under a finger. */
@media (width < 56rem) {
  .banner { align-content: start; position: relative; z-index: 1; height: var(--banner-height); padding-top: 0.5rem }
  h2 { font-size: 1.2rem }
  p { font-size: 0.9rem; line-height: 1.3 }
  .vanes, .vane { gap: 0.3rem; font-size: 0.7rem; line-height: 1.1 }
  .needle { flex: none; width: 1.4rem; height: 1.4rem }
  .reward { grid-area: 3 / 1 / 4 / -1; margin-top: 0.4rem }
}

@media (min-width: 56rem) {
  .banner { position: absolute; inset: 0 0 auto; z-index: 1; pointer-events: none }
  .won .message { grid-column: 1 }
  .reward { grid-area: 1 / 2 / 3 }
}
