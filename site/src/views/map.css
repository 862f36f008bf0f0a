.map { position: relative; aspect-ratio: 12 / 7; user-select: none }
canvas { position: absolute; inset: 0; width: 100%; height: 100% }
