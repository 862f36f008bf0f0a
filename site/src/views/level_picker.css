.picker { flex: 1; margin: 0; border: 0; box-shadow: none }
.level-number { font-size: 1rem; font-weight: 700 }
.stars { color: #ffffff30; font-size: 0.85em }
.earned { color: #ffcf57 }

@media (width < 56rem) {
  .picker { flex-basis: 100%; order: 1; gap: 0; justify-content: space-between }
  .picker :global([role=tab]) { gap: 0.15rem; padding-inline: 0.1rem }
}
