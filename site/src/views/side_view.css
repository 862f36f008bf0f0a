.side-view { display: flex; flex-direction: column; height: clamp(6rem, var(--side-view-height), 10rem); margin: 0 1rem 0.6rem }

/* The words are outside the plots or along their tops, where no track can cross them. */
.caption { display: flex; flex-wrap: wrap; justify-content: space-between; gap: 0 1rem; font-size: 0.75rem; line-height: 1rem }
.plots { position: relative; display: flex; flex: 1; gap: 0.6rem; margin: 0.1rem 2.8rem 0 0 }
.plot { --line: white; position: relative; flex-basis: 0; border-bottom: 2px solid #9b5a40; border-radius: 0.4rem 0.4rem 0 0; background: #ffffff10 }
.forecast { --line: #ffe08a }
.whose { position: absolute; inset: 0.1rem auto auto 0.4rem; color: var(--line); font-size: 0.75rem; font-weight: 700; line-height: 1; white-space: nowrap }
svg { position: absolute; width: 100%; height: 100% }
svg * { vector-effect: non-scaling-stroke }
p, .mark { margin: 0; color: var(--haze) }
b { margin-inline-end: 0.3rem; color: var(--foreground) }
.mark { position: absolute; left: calc(100% + 0.3rem); translate: 0 50%; font-size: 0.65rem; white-space: nowrap }
.kept { margin-left: auto; color: #ffe08a }
.forecast-end { stroke: #ffe08a; stroke-dasharray: 3 2 }
.levels { stroke: #ffffff22; stroke-dasharray: 3 5 }
.ground { fill: #9b5a40 }
.slopes { fill: color-mix(in srgb, var(--petals) 75%, var(--night)) }
.rain { stroke: #3aaef8 }
.track { fill: none; stroke: var(--line); stroke-width: 2.5; stroke-linecap: round; stroke-linejoin: round }

/* Here the caption takes two lines, and keeps them so that the plot doesn't jump. */
@media (width < 36rem) {
  .side-view { margin-bottom: 0.1rem }
  .caption { align-content: start; height: 2rem }
  p { overflow: hidden; text-overflow: ellipsis; white-space: nowrap }
}

/* A browser doesn't recolor a drawing, whatever it puts behind it. */
@media (forced-colors: active) {
  .track, .forecast-end, .slopes { stroke: CanvasText }
  .levels { stroke: GrayText }
  .rain { stroke: Highlight }
}
