h2 { outline: none }
ol { display: grid; gap: 0.6rem }
b { color: var(--water) }
