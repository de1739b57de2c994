@import "stet/look";

/* Which unit to use, in every style sheet:
   - Off the road, use rem, so that text is as large as the player has asked for.
   - On the road, use em for text and the room that it needs. The road's font size is --road-em,
     which is 1rem except where large text wouldn't fit a short window (see app.css). There rem is
     only for upper limits, small gaps, and layouts that have room to spare.
   - Write var(--road-em) where em would mean something else: in a custom property, in an element
     with a font size of its own, or in "Look closer", which is the sidewalk's but sits on the curb.

   Three thresholds are shared between files. A query can't read a variable, so each is written out
   under its name, and has to be changed everywhere at once.
   - A narrow window is 46rem wide or less, and a short window is 30rem high or less. In those the
     header (app.css) and the sidewalk (sidewalk.css) make room for the road together.
   - A low road is under 22em high. Each stage then takes its compact layout, in choices.css,
     bench.css and comparison.css. */

@palette { color: #cf3526; gray: warm }

:root {
  --font-sans: ui-rounded, "SF Pro Rounded", Nunito, "Trebuchet MS", system-ui, sans-serif;
  --font-heading: var(--font-sans);
  --font-size: 1rem;
  --radius: 0.7rem;
  --margin: max(1rem, 50vw - 36rem);
  --ink: #33262a;
  --chalk: #fffaf0;
  --paint: #ffd23f;
  --line: #e0b63a99;
  --right: #7be495;
  --wrong: #ff8a80;
  --hedge: #1f5c43;
  --sidewalk: #f4ecdc;
}

/* The buttons on the sidewalk are as chunky as the drawings. */
.actions button {
  min-height: 3rem;
  padding-inline: min(1.1rem, 2.5vw);
  border: 2px solid var(--ink);
  box-shadow: 0 3px 0 var(--ink);
  font-weight: 800;
  white-space: nowrap;
}

.actions button:active:enabled { translate: 0 2px; box-shadow: 0 1px 0 var(--ink) }

dialog {
  width: 32rem;
  padding: clamp(0.8rem, 3.5vw, 1.5rem);
  border: 2px solid var(--ink);
  background: var(--sidewalk);
}

dialog h2 { font-weight: 800 }

/* Notices go at the top, clear of the sidewalk's buttons. */
.toasts {
  --toasts-inset: min(4.5rem, 16dvh) min(1rem, 2%) auto auto;

  width: min(24rem, 96%);
  max-width: none;
}

/* The link's notice has two buttons, which stay in sight even if its words have to scroll. */
.toast:has(button ~ button) {
  display: grid;
  grid-template: "words cross" minmax(0, 1fr) "again cross" auto / minmax(0, 1fr) auto;
  align-items: start;
  gap: 0.3rem;
  max-height: 78dvh;
  font-size: min(1rem, max(0.8rem, 4dvh));

  > span { grid-area: words; max-height: 100%; overflow-wrap: anywhere; overflow-y: auto }
  > button { grid-area: again; justify-self: start }
  > kbd { grid-area: again; place-self: center end }
  > .toast-dismiss { grid-area: cross }
}
