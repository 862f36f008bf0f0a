.picker { flex: 1; margin: 0; border: 0; box-shadow: none }
.level-number { font-size: 1rem; font-weight: 700 }
.stars { color: #ffffff70; font-size: 0.85em }
.earned { color: #ffcf57 }

@media (width < 56rem) {
  .picker { flex-basis: 100%; order: 1; gap: 0; justify-content: space-between }
  .picker :global([role=tab]) { gap: 0.15rem; padding-inline: 0.1rem }
}

/* Six tabs don't fit in a row with their stars beside them. */
@media (width < 24rem) {
  .picker :global([role=tab]) { flex-direction: column; justify-content: center; gap: 0; line-height: 1.1 }
}

/* The open level's tab would keep these colors, on a background that they weren't chosen for. */
@media (forced-colors: active) {
  .stars, .earned { color: inherit }
}
