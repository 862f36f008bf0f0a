/* It reaches a thumb's width each way from the press. */
.shield { position: fixed; z-index: 2; width: 88px; height: 88px; translate: -50% -50%; touch-action: manipulation }
