@import "stet/look";

@palette { color: #f2b632 }

:root {
  --font-sans: Palatino, "Palatino Linotype", Georgia, "Liberation Serif", serif;
  --font-heading: var(--font-sans);
  --font-size: 16px;
  --lead: #140f1a;
  --gilt: #f2c14e;
  --ivory: #f5ead0;
  --stone: #453a52;
}

body { margin: 0; background: var(--lead); color: var(--ivory) }

main {
  display: grid;
  grid-template: minmax(7.5rem, 1fr) auto / minmax(0, 1fr);
  height: 100dvh;
  background: var(--lead);
  color: var(--ivory);
}

p { margin: 0 }

#picture { display: block; width: 100%; height: 100%; touch-action: none; cursor: grab }
#picture.holding { cursor: grabbing }

/* The sill's height is fixed, so that the picture never jumps when the words change. */
.sill {
  display: grid;
  grid-template-columns: minmax(0, 25rem) minmax(0, 28rem) minmax(18rem, 20rem);
  gap: 0 clamp(1rem, 3vw, 3rem);
  justify-content: center;
  align-items: center;
  height: 7rem;
  padding: 0 1.25rem;
  border-top: 4px double var(--stone);
  outline: none;
}

.story { font-size: 1.05rem; font-weight: bold; line-height: 1.2 }
.hint { margin-top: 0.25rem; color: #cdbb95; font-style: italic; line-height: 1.2 }

.controls { display: grid; gap: 0.5rem; container-type: inline-size }
.buttons { display: flex; gap: 0.5rem; align-items: center }
.buttons button { white-space: nowrap }
.buttons button:not(.primary) { border-color: var(--stone); background: #241c2e; color: var(--ivory) }
.buttons button:not(.primary):enabled:hover { border-color: var(--gilt) }
.buttons .primary { flex: 1; font-weight: bold }
/* Three buttons fit the sill only with less padding, and give up their icons as it narrows. */
.three button { padding-inline: 0.6rem }
@container (max-width: 22rem) { .three button:not(.primary) svg { display: none } }
@container (max-width: 17.9rem) { .three button { padding-inline: 0.4rem; font-size: 0.9rem } .three svg { display: none } }
.buttons .grows { flex: 1 }
.buttons .back { margin-inline-start: auto; box-shadow: 0 0 0 1px var(--gilt) }
.sun { display: flex; flex: 1; gap: 0.5rem; align-items: center; color: var(--gilt) }
.sun input { flex: 1; min-width: 0 }

/* The sill has no room for a tooltip between its controls, so one goes above them all, on the road. */
main:not(.arrived) .tip { top: auto !important; bottom: 6rem !important; pointer-events: none }

.panes { display: grid; grid-template-columns: repeat(8, minmax(0, 1fr)) }

.pane {
  display: grid;
  gap: 0.15rem;
  justify-content: center;
  justify-items: center;
  padding: 0;
  background: none;
  color: var(--ivory);
  opacity: 1;
}

.pane:enabled { cursor: pointer }
.pane:disabled { cursor: default }

.glass {
  display: grid;
  place-items: end center;
  width: 2.6rem;
  height: 3.7rem;
  padding-bottom: 0.2rem;
  border: 2px solid var(--lead);
  border-radius: 50% 50% 3px 3px / 55% 55% 3px 3px;
  background-image:
    linear-gradient(160deg, transparent 47%, #140f1a99 48% 50%, #ffffff22 51%),
    radial-gradient(circle at 50% 38%, #ffffff70, transparent 60%);
  box-shadow: 0 0 0 2px var(--stone), inset 0 0 8px #0006;
  color: var(--lead);
  font-weight: bold;
  transition: filter 0.2s;
}

.pane:enabled .glass { box-shadow: 0 0 0 2px var(--gilt), inset 0 0 8px #0006 }
.pane.sung .glass, .pane:enabled:hover .glass { filter: brightness(1.2) drop-shadow(0 0 7px #ffe9b0) }
.word { line-height: 1.3; white-space: nowrap }
.misheard .word { color: var(--gilt); font-style: italic; font-weight: bold }

main.arrived { grid-template: minmax(0, 1fr) / minmax(0, 1fr) clamp(22rem, 32vw, 28rem) }
.arrived #picture { cursor: pointer }

.terminus {
  display: flex;
  flex-direction: column;
  gap: 0.9rem;
  padding: 1.25rem 1rem;
  border-left: 4px double var(--stone);
  overflow-y: auto;
  outline: none;
}

h2 { margin: 0; color: var(--gilt); font-size: 2rem; font-variant: small-caps; letter-spacing: 0.06em }
/* This leaves room beside it for the Sound button's tooltip. */
.terminus > .hint { align-self: start }
.terminus .story { flex: none; min-height: 2.4em }
.story .link { font: inherit; text-align: start; white-space: normal }
.family { display: grid; flex: 1 0 9rem; grid-template: minmax(0, 1fr) / minmax(0, 1fr); min-height: 0 }

/* A long line of descent is indented less, so that its last names still fit. */
.family .tree-row { padding-inline-start: calc(var(--depth) * min(1rem, 8.5rem / var(--generations))) }
.family .tree-row > *, .family .tree-row::before { --depth: 0 }

/* The nave lies over the picture, which is then its wall. */
main.in-nave { grid-template: minmax(0, 1fr) / minmax(0, 1fr) }
.in-nave #picture, .nave { grid-area: 1 / 1 }
.nave { padding: 1rem max(0.75rem, 50vw - 38rem); overflow-y: auto; outline: none }
.nave canvas { display: block; width: 100%; aspect-ratio: 2 / 3 }
.nave > canvas { width: min(12rem, 40dvh); margin: 2rem auto 0 }

.nave ul {
  display: grid;
  grid-template-columns: repeat(auto-fit, min(11.25rem, 29vw, 40dvh));
  gap: 0.75rem min(1.5rem, 2.5vw);
  justify-content: center;
  margin: 1rem 0 0;
  padding: 0;
  list-style: none;
}

.nave li { display: grid; align-content: start; margin: 0; text-align: center }
.nave li .plain { position: relative; display: block; padding: 0; background: none; text-align: center; cursor: pointer }
.nave li .plain:hover canvas { filter: brightness(1.15) drop-shadow(0 0 8px #ffe9b088) }
.nave li .link { flex: auto; justify-content: center; padding: 0.3rem 0; color: #cdbb95; font-size: 0.85rem }
.nave li .hint { font-size: 0.8rem }
.choices { display: flex; flex-wrap: wrap; gap: 0 0.25rem; justify-self: center; width: min(100%, 9rem) }
/* It's as wide as Unpin, so that Remove never moves under a finger. */
.nave li .pin { flex-basis: 2.8em }

/* It stands in the corner beside the arch, where it hides none of the rose. */
.candle {
  position: absolute;
  top: 0;
  right: 0;
  width: 14%;
  height: auto;
  stroke: var(--lead);
  stroke-width: 1.5;
  stroke-linejoin: round;
  filter: drop-shadow(0 -0.15rem 0.35rem #ffc24d);
}

.candle .brass { fill: var(--gilt) }
.candle .wax { fill: var(--ivory) }
.candle .flame { fill: #ffa726 }
.candle .heart { fill: #fffbe0; stroke: none }

dialog.confirm { border: 4px double var(--stone); background: var(--lead); color: var(--ivory) }
dialog.confirm h2 { font-size: 1.5rem }

/* It's cut like the nameplates on the bus. */
.plaque {
  display: flex;
  flex-wrap: wrap;
  gap: 0 0.5em;
  justify-content: center;
  padding: 0.1rem 0.25rem;
  border: 2px solid var(--lead);
  border-inline: 0.4rem solid var(--gilt);
  background: var(--ivory);
  box-shadow: inset 0 0 6px #6b4a1a80;
  color: var(--lead);
  font-size: 0.9rem;
  line-height: 1.25;
}

@media (max-width: 500px), (max-height: 400px) {
  .plaque { flex-direction: column; font-size: 0.8rem }
  .nave li .link { font-size: 0.8rem }
}

/* The panel goes under the rose wherever that leaves the rose more room. */
@media (max-aspect-ratio: 1/1), (max-width: 559px), (max-width: 759px) and (max-aspect-ratio: 7/5) {
  main.arrived { grid-template: min(100vw, 58dvh) minmax(0, 1fr) / minmax(0, 1fr) }
  .terminus { gap: 0.5rem; padding: 0.6rem 0.75rem; border-top: 4px double var(--stone); border-left: 0 }
  .terminus h2 { font-size: 1.3rem }
  .family { order: 1 }
}

@media (max-width: 1100px) {
  .story { font-size: 0.95rem }
  .hint, .word { font-size: 0.85rem }
  .glass { width: 2.1rem; height: 2.8rem; padding: 0; font-size: 0.85rem }
}

@media (max-width: 950px) {
  .sill { grid-template: 3.4rem auto / minmax(0, 28rem) 18rem; height: 9.2rem; padding: 0 0.75rem }
  .sill .narration { grid-column: 1 / -1; text-align: center }
}

@media (max-width: 640px) {
  .sill { grid-template: 5.2rem auto auto / minmax(0, 28rem); height: 16rem }
}

/* A phone on its side, or half of a split screen, has little height to spare. */
@media (max-height: 480px) {
  .sill { grid-template: minmax(0, 1fr) auto auto / minmax(0, 28rem); gap: 0 0.6rem; height: 12.5rem; padding-bottom: 0.3rem }
  .sill .narration { max-height: 100%; overflow-y: auto }
  .sill .story, .sill .hint, .sill .word { margin: 0; font-size: 0.75rem }
  .glass { width: 1.9rem }
  .family { order: 1 }
}

@media (max-height: 480px) and (min-width: 560px) {
  .sill { grid-template: minmax(0, 1fr) auto / minmax(0, 18rem) 15.75rem; height: 7.25rem }
}

@media (max-height: 480px) and (min-width: 760px) {
  .sill { grid-template: minmax(0, 1fr) / minmax(0, 1fr) 18rem 15.75rem; height: 5.8rem; padding-bottom: 0 }
  .sill .narration { grid-column: auto; text-align: start }
  main:not(.arrived) .tip { bottom: 5.4rem !important }
}

/* Tooltips are left out where the words are above the controls, or there's too little height. */
@media (max-width: 759px), (max-width: 950px) and (min-height: 481px) {
  main:not(.arrived) .tip { display: none }
}

@media (max-height: 359px) {
  .tip { display: none }
}
