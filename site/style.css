@import "stet/look";

@palette { color: #1f7fa8; gray: warm }

.stage { background: linear-gradient(#1c2f55, #44568a 18%, #c98d84 34%, #3b3560 62%, #171a30) }
.map { position: relative; aspect-ratio: 12 / 7 }
.map canvas { position: absolute; inset: 0; width: 100%; height: 100% }
