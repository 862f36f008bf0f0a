.side-view { position: relative; height: clamp(6rem, 15dvh, 10rem); margin: 0 1rem 0.6rem; border-bottom: 2px solid #9b5a40 }
svg { display: block; width: 100%; height: 100% }
svg * { vector-effect: non-scaling-stroke }
p, .mark { position: absolute; margin: 0; color: var(--haze); font-size: 0.75rem }
b { margin-inline-end: 0.3rem; color: var(--foreground) }
.mark { right: 0; font-size: 0.65rem }
.kept { position: absolute; top: 1.2rem; right: 2.8rem; bottom: 0; padding-left: 0.4rem; border-left: 1px dashed; color: #ffe08a; font-size: 0.75rem; line-height: 1.1 }
.levels { stroke: #ffffff22; stroke-dasharray: 3 5 }
.ground { fill: #9b5a40 }
.slopes { fill: color-mix(in srgb, var(--petals) 75%, var(--night)) }
.rain { stroke: #3aaef8 }
.flight { fill: none; stroke: white; stroke-width: 2.5; stroke-linecap: round; stroke-linejoin: round }
.forecast .flight { stroke: #ffe08a }

/* The selected entry lies over the forecast, which shows through it. */
.remembered .ground { fill-opacity: 0.35; stroke: #d9a183 }
.remembered .slopes { fill-opacity: 0.5; stroke: var(--petals) }
.remembered .rain { stroke: #d6f4ff; stroke-dasharray: 2 3 }
.remembered .flight { stroke-dasharray: 5 6 }
