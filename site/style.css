@import "stet/look";

@palette { color: #4a78d0 }

:root {
  --font-heading: "Iowan Old Style", Palatino, Georgia, serif;
  --background: #171a30;
  --foreground: #f4efe6;
  --card: #20243f;
  --card-foreground: #f4efe6;
  --popover: #20243f;
  --popover-foreground: #f4efe6;
  --primary: #ffd79a;
  --primary-foreground: #2a1c10;
  --water: #7fd3ff;
}

.game { display: grid; grid-template-rows: auto minmax(0, 1fr) }
.game > header { display: flex; flex-wrap: wrap; align-items: center; gap: 0.5rem 1.5rem; padding: 0.5rem 1rem }
h1 { margin: 0; font-size: 1.6rem; font-style: italic }
main { display: grid; grid-template-columns: minmax(0, 1fr) }
aside { display: grid; align-content: start; gap: 1.1rem; padding: 1rem; background: var(--card) }

.stage {
  position: relative;
  background: linear-gradient(#1c2f55, #3d5087 20%, #c98d84 38%, #3b3560 66%, var(--background));
}

/* On a wide screen the whole game fits in the window, and the map takes the room that's left. */
@media (min-width: 56rem) {
  .game { height: 100dvh; min-height: 38rem }
  main { grid-template: minmax(0, 1fr) auto / minmax(0, 1fr) 20rem }
  aside { grid-area: 1 / 2 / 3; overflow-y: auto }
  .stage { container-type: size; display: grid; place-items: end center }
  .table { width: min(100cqw, 100cqh * 12 / 7) }
}
