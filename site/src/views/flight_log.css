.log { display: flex; flex-direction: column }
.purpose { margin: 0; color: var(--haze); font-size: 0.8rem }
ol { display: grid; align-content: start; gap: 0.4rem; margin: 0; padding: 0; list-style: none }
.entry { position: relative; display: grid; gap: 0.15rem; margin: 0; padding: 0.35rem 0.5rem; border: 1px solid #ffffff30; border-radius: 0.5rem; background: #363d68; font-size: 0.75rem; line-height: 1.35 }
.gone { border-style: dashed; background: none; color: var(--haze) }
.selected { border-color: white }
.line { display: flex; justify-content: space-between; align-items: center; gap: 0.4rem }
label { display: flex; align-items: center; gap: 0.4rem; margin: 0 }

/* An entry that the keys reach is scrolled into view along with its radio button. */
input { margin: 0; scroll-margin-block-end: 10rem }

/* A press anywhere on an entry selects it, except on its buttons. */
label::after { content: ""; position: absolute; inset: 0; cursor: pointer }
button { position: relative; flex: none; margin-inline-start: auto; height: 1.5rem; min-height: 0; padding-inline: 0.4rem; font-size: 0.75rem }
.name, .aim { font-size: 0.85rem }
.aim { color: var(--water) }
.gone .which, .moved { font-style: italic }
ul { display: grid; grid-template-columns: repeat(4, auto); justify-content: space-between; column-gap: 0.3rem; margin: 0; padding: 0 }
.share { display: grid; grid-column: 1 / -1; grid-template-columns: subgrid; margin: 0 }
.share span { text-align: end }
strong, .flowering { color: var(--petals) }
.flooded { color: var(--flood) }
.entry p { margin: 0 }
.miss { color: #ffe0ae }
.change { color: var(--water) }

/* The entries scroll in the room that's left, so the controls stay where they are. */
@media (min-width: 56rem) {
  .log { contain: size }
  ol { overflow-y: auto; scrollbar-width: thin }
}

@media (width < 56rem) {
  .entry { font-size: 0.8rem }
  button { height: 2rem; margin-bottom: 0.3rem; padding-inline: 0.7rem }
}
