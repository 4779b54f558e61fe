@import "stet/look";

@palette { color: #ffd23c }

/* These are the canvas's colors, from src/art/color.stet. */
:root {
  --ink: #171325;
  --dusk: #3a3358;
  --stone: #837da3;
  --cream: #f7edd8;
  --tan: #b9794d;
  --gold: #ffd23c;
  --red: #f5484f;
  --blue: #33bdf0;

  --radius: 0px;
  --font-sans: ui-monospace, Menlo, Consolas, "DejaVu Sans Mono", monospace;
  --font-heading: var(--font-sans);
}

html,
body,
main {
  background: var(--ink);
  color: var(--cream);
}

/* The scroll bar keeps its room in play, so that a pause moves nothing. */
html { overflow-y: scroll }

/* In play, the page is fixed to what's in view, which leaves nothing to scroll. A page can't undo
   a pinch's zoom, so it shrinks by as much. */
main.playing {
  position: fixed;
  inset: 0;
  transform-origin: 0 0;
  translate: var(--view-left) var(--view-top);
  scale: calc(1 / var(--view-zoom));
}

.left { --side: var(--red) }
.right { --side: var(--blue) }

/* The canvas is as large as it can be while the deck still fits under it, even if the deck wraps.
   Each layout, at the end of this file, sets --deck-height. */
.cabinet {
  --fitted-width: calc((100svh - var(--deck-height)) * 416 / 264);

  display: flex;
  flex-direction: column;
  max-height: 100svh;
  margin-inline: auto;
}

canvas {
  width: 100%;
  min-height: 0;
  object-fit: contain;
  image-rendering: pixelated;
}

.deck {
  display: flex;
  flex: none;
  flex-flow: row wrap;
  align-items: center;
  justify-content: center;
  gap: 0.75rem 1rem;
  max-width: none;
  min-height: var(--deck-height);
}

.deck button,
.deck input {
  height: 2.75rem;
  border: 0;
  background: var(--dusk);
  color: var(--cream);
  font-weight: 700;
  text-transform: uppercase;
}

.deck button:hover { filter: brightness(1.15) }
.deck :focus-visible { outline: 2px solid var(--cream); outline-offset: 2px }

.deck button[aria-pressed="true"] {
  background: var(--cream);
  color: var(--ink);
}

.deck button.primary {
  padding-inline: 1.5rem;
  background: var(--gold);
  box-shadow: inset 0 -4px var(--tan);
  color: var(--ink);
  font-size: 1.1rem;
}

.setup { align-content: center }
.setup > * { align-self: end }
.choice { display: grid; gap: 0.25rem; font-size: 0.8rem; font-weight: 400 }
.choice > div { display: flex; gap: 3px }
.choice input { width: 6.5rem }

.pads { flex-wrap: nowrap; align-items: stretch; gap: 0.625rem }

/* The buttons take the same room in play and in a pause, so the pads never move. */
.tools { display: grid; grid-auto-columns: 6rem; align-content: center; gap: 0.25rem }

.deck .tools button {
  width: 100%;
  height: 2.375rem;
  min-height: 0;
  padding: 0 0.25rem;
  font-size: 0.875rem;
  line-height: 1.1;
  white-space: normal;
}

.pad {
  display: flex;
  flex: 1 1 0;
  align-items: center;
  gap: 1rem;
  min-width: 0;
  border: 3px solid var(--side);
  cursor: pointer;
}

.pad strong { display: block; color: var(--side); text-transform: uppercase }

.pad kbd {
  display: grid;
  flex: none;
  place-items: center;
  width: 3rem;
  height: 3rem;
  border: 0;
  background: var(--cream);
  box-shadow: inset 0 -5px var(--stone);
  color: var(--ink);
  font: 700 1.6rem var(--font-sans);
}

.pad.up { background: var(--side) }
.pad.up, .pad.up strong { color: var(--ink) }
.pad.up kbd { box-shadow: inset 0 4px var(--ink) }

.guide {
  display: grid;
  grid-template-columns: repeat(auto-fit, minmax(13rem, 1fr));
  gap: 1.5rem 2rem;
  max-width: 80rem;
  margin-inline: auto;
  padding: 2rem 1rem 3rem;
}

.guide h2 { margin-bottom: 0.5rem; color: var(--gold); text-transform: uppercase }
.guide b { color: var(--side) }
.guide dl { margin-top: 0.75rem }
.guide dt { color: var(--cream) }
.guide kbd kbd { border: 0; background: var(--dusk); color: var(--cream) }

/* The layouts. A window gets just one, which is the last here that it matches. Each has a block of
   its own below, where `(width > 0)` is there only because a query needs a condition.

   - 480 is more than the height of any phone on its side. Below it, a tall deck would leave no room
     for the canvas.
   - 540 is about where a pad beside the canvas gets too narrow for "Helpless!" or "Commuter".
   - 540 / 320 carries that line on below 320 high. A window that's flatter keeps its pads at the
     sides, since they'd squeeze out the canvas if they were under it. */
main { container: wide / inline-size }

@media (orientation: portrait) {
  main { container-name: upright stacked }
}

@media (height <= 480px) {
  main { container-name: sideways stacked }
}

@media (height <= 480px) and (width <= 540px) and (aspect-ratio <= 540 / 320) {
  main { container-name: squarish stacked }
}

/* In all but the wide layout, a pad has its key above its words. */
@container stacked (width > 0) {
  .pad { flex-direction: column; justify-content: center; padding: 0.25rem; text-align: center }
  .advice { display: block; min-height: 2lh; font-size: 0.8rem }
}

/* On a laptop, the pads are a low strip under the canvas, with each key beside its words. */
@container wide (width > 0) {
  .cabinet { --deck-height: 6.25rem; width: min(100%, var(--fitted-width)) }
  .deck { padding: 0.625rem 0 }
  .pad { padding: 0 1rem }
  .pad.right { flex-direction: row-reverse; text-align: right }
  .pad strong { font-size: 1.2rem }
}

/* On an upright phone, they're tall, and take the room under the canvas. */
@container upright (width > 0) {
  .cabinet { --deck-height: 17rem; width: min(100%, var(--fitted-width)) }
  .deck { padding: 0.625rem }
  .deck:not(.pads) { align-content: center }
  .choice button { padding-inline: 0.5rem; font-size: 0.75rem }
  .tools { grid-auto-columns: 3.5rem; gap: 0.625rem }
  .deck .tools button { height: 3.5rem }
  .pad strong { font-size: 1rem }
}

/* On a phone that's on its side, there's a pad under each thumb, on either side of the canvas. */
@container sideways (width > 0) {
  .cabinet { --deck-height: 4.75rem; position: relative; align-items: center }
  .cabinet:has(.pads) { --deck-height: 3rem }
  canvas { width: min(68%, var(--fitted-width)) }
  .deck { padding: 0.25rem }
  .choice button { padding-inline: 0.5rem }
  .tools { grid-auto-flow: column }
  .pad { position: absolute; inset-block: 0.375rem; width: 14.5% }
  .pad.left { left: 0.375rem }
  .pad.right { right: 0.375rem }
  .pad strong { font-size: 0.9rem }
}

/* In a small, squarish window, the deck is as wide as the window, and has the height that's left. */
@container squarish (width > 0) {
  .cabinet { --deck-height: 7.5rem; align-items: center }
  .cabinet:has(.pads) { height: 100svh }
  canvas { width: min(100%, var(--fitted-width)) }
  .deck { width: 100%; padding: 0.25rem }
  .deck:not(.pads) { align-content: center }
  .choice button { padding-inline: 0.5rem; font-size: 0.75rem }
  .pads { flex-grow: 1 }
  .tools { grid-auto-columns: 3.5rem; gap: 0.625rem }
  .deck .tools button { height: 3rem }
  .pad { gap: 0.25rem }
  .pad kbd { width: 2rem; height: 2rem; font-size: 1.1rem }
  .pad strong { font-size: 0.875rem }
}

/* This is on top of the sideways or the squarish layout, and only for the first screen. A window
   that's both low and narrow has no room for a third row of choices, so they're squeezed into two. */
@media (orientation: landscape) and (width <= 480px) {
  .setup { column-gap: 0.375rem }
  .choice button { padding-inline: 0.25rem; font-size: 0.75rem }
  .deck.setup button.primary { width: 4.5rem; padding: 0; font-size: 0.875rem; line-height: 1.1; white-space: normal }
}
