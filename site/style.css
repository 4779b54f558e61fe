@import "stet/look";

@palette { color: #ffd23c }

/* These are the canvas's colors, from src/art/color.stet. */
:root {
  --ink: #171325;
  --dusk: #3a3358;
  --stone: #837da3;
  --cream: #f7edd8;
  --tan: #b9794d;
  --gold: #ffd23c;
  --red: #f5484f;
  --blue: #33bdf0;

  --radius: 0px;
  --font-sans: ui-monospace, Menlo, Consolas, "DejaVu Sans Mono", monospace;
  --font-heading: var(--font-sans);
  --deck-height: 6.25rem;
}

html,
body,
main {
  background: var(--ink);
  color: var(--cream);
}

.left { --side: var(--red) }
.right { --side: var(--blue) }

/* The canvas is as large as it can be while the deck still fits under it. */
.cabinet {
  display: flex;
  flex-direction: column;
  width: min(100%, (100svh - var(--deck-height)) * 416 / 264);
  margin-inline: auto;
}

canvas {
  width: 100%;
  image-rendering: pixelated;
}

.deck {
  display: flex;
  flex-flow: row wrap;
  align-items: center;
  justify-content: center;
  gap: 0.75rem 1rem;
  max-width: none;
  min-height: var(--deck-height);
  padding: 0.625rem 0;
}

.deck button,
.deck input {
  height: 2.75rem;
  border: 0;
  background: var(--dusk);
  color: var(--cream);
  font-weight: 700;
  text-transform: uppercase;
}

.deck button:hover { filter: brightness(1.15) }
.deck :focus-visible { outline: 2px solid var(--cream); outline-offset: 2px }

.deck button[aria-pressed="true"] {
  background: var(--cream);
  color: var(--ink);
}

.deck button.primary {
  padding-inline: 1.5rem;
  background: var(--gold);
  box-shadow: inset 0 -4px var(--tan);
  color: var(--ink);
  font-size: 1.1rem;
}

.setup { align-content: center; align-items: end }
.choice { display: grid; gap: 0.25rem; font-size: 0.8rem; font-weight: 400 }
.choice > div { display: flex; gap: 3px }
.choice input { width: 6.5rem }

.pads { flex-wrap: nowrap; align-items: stretch; gap: 0.625rem }
.tools { display: grid; align-content: center; gap: 0.25rem }
.tools button { width: 2.75rem; height: 2.375rem; min-height: 0 }

.pad {
  display: flex;
  flex: 1 1 0;
  align-items: center;
  gap: 1rem;
  min-width: 0;
  padding: 0 1rem;
  border: 3px solid var(--side);
  cursor: pointer;
  touch-action: none;
  -webkit-user-select: none;
  user-select: none;
}

.pad.right { flex-direction: row-reverse; text-align: right }
.pad strong { display: block; color: var(--side); font-size: 1.2rem; text-transform: uppercase }

.pad kbd {
  display: grid;
  flex: none;
  place-items: center;
  width: 3rem;
  height: 3rem;
  border: 0;
  background: var(--cream);
  box-shadow: inset 0 -5px var(--stone);
  color: var(--ink);
  font: 700 1.6rem var(--font-sans);
}

.pad.up { background: var(--side) }
.pad.up, .pad.up strong { color: var(--ink) }
.pad.up kbd { box-shadow: inset 0 4px var(--ink) }
