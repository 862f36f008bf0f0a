h2 { outline: none }
ol { display: grid; gap: 0.6rem }
b { color: var(--water) }

/* Beside its button, an aim would be too narrow for its words. */
@media (width < 24rem) {
  .list li { flex-wrap: wrap }
  .recipe { flex-basis: 100% }
}
