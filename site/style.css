@import "stet/look";

@palette { color: #ffcf87; gray: cool }

:root {
  --font-heading: "Iowan Old Style", Palatino, Georgia, serif;
  --night: #171a30;
  --dusk: #222744;
  --haze: #b4b9d6;
  --water: #7fd3ff;
  --flood: #ff9470;
  --banner-height: 6.5rem;

  /* The map's width over its height, which is the picture's in src/picture/camera.stet. */
  --map-shape: 12 / 7;

  /* The side view keeps to this, except in a window that's very short or very tall. */
  --side-view-height: 15dvh;
}

/* These match the colors in src/picture/saguaro.stet. */
.cactus-0 { --petals: #ff6fae }
.cactus-1 { --petals: #a88cff }
.cactus-2 { --petals: #3fe0c0 }

.game { display: grid; grid-template: auto minmax(0, 1fr) / minmax(0, 1fr); min-height: 100dvh; background: var(--night) }
.game > header { display: flex; flex-wrap: wrap; align-items: center; gap: 0 1.5rem; padding: 0.5rem 1rem }
h1 { margin: 0; font-size: 1.6rem; font-style: italic }
.aids { display: flex; margin-inline-start: auto }
main { display: grid; grid-template: minmax(0, 1fr) / minmax(0, 1fr) }
.level { margin: 0; padding: 0; gap: 0; display: grid; grid-template-columns: minmax(0, 1fr) }
aside { display: grid; align-content: start; gap: 0.8rem 1.2rem; padding: 0.7rem 1rem; background: var(--dusk) }
aside header { display: flex; justify-content: space-between; align-items: baseline }
aside small { color: var(--haze); font-size: 0.8rem }
aside h2 { margin: 0 0 0.2rem; font-size: 1.05rem }
button:not(.primary, .ghost, [role=tab]) { background: #ffffff14 }
button:not(.primary, .ghost, [role=tab]):enabled:hover { background: #ffffff28 }
dialog { background: var(--dusk) }

.stage {
  position: relative;
  background: linear-gradient(#1c2f55, #3d5087 max(20%, 7rem), #c98d84 max(38%, 11rem), #3b3560 70%, var(--night));
}

/* A finger that joins a drag on the map doesn't zoom the page, wherever it lands. */
.game:has(.aiming.dragged) { touch-action: none }

/* On an upright phone the map stays in view while the log scrolls. So does a win's banner. */
@media (width < 56rem) and (min-height: 38rem) and (max-aspect-ratio: 3 / 4) {
  .level { --banner-kept: 0rem }
  .level:has(.reward) { --banner-kept: var(--banner-height) }
  .scenery { position: sticky; top: calc(var(--banner-kept) - var(--banner-height)); z-index: 1; background: var(--night) }

  /* What's scrolled into view has to stop below all that stays. The 2rem is for the line of totals. */
  aside * { scroll-margin-top: calc(var(--banner-kept) + 100vw / (var(--map-shape)) + var(--side-view-height) + 2rem) }
}

/* A swipe on the map aims, and doesn't scroll. So where the map could fill the screen, it leaves a
   thumb's width on each side. It's also short enough to be seen whole, with the totals below it. */
@media (width < 56rem) and (orientation: landscape) {
  .table { width: min(100% - 2 * 48px, (100svh - 3rem) * var(--map-shape)); margin-inline: auto }
}

/* On a wide screen the whole game fits in the window, and the map takes the room that's left. */
@media (min-width: 56rem) {
  .game { height: 100dvh; min-height: 38rem }
  .level { grid-template: minmax(0, 1fr) auto / minmax(0, 1fr) 20rem }
  aside { grid-area: 1 / 2 / 3; grid-template-rows: auto auto auto minmax(12rem, 1fr); overflow-y: auto }
  .scenery { display: contents }
  .stage { container-type: size; display: grid; place-items: end center }

  /* The banner can take 5.7rem, and only the top tenth of the map is clear of a waiting cloud. */
  .table { width: min(100cqw, min(100cqh, (100cqh - 5.7rem) / 0.9) * var(--map-shape)) }
}

/* A window this flat has width that the map can't use, so the log gets a column of its own. */
@media (min-width: 84rem) and (min-aspect-ratio: 2) {
  .level { grid-template-columns: minmax(0, 1fr) 39rem }
  aside { grid-template: auto auto 1fr / 1fr 1fr }
  aside > :last-child { grid-area: 1 / 2 / -1 }
}
