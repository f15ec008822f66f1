@import "stet/look";
@palette { color: #ec1c8c; gray: cool }

:root { --font-size: 14px; --font-heading: Georgia, "Liberation Serif", serif; }
html, body { margin: 0; height: 100%; overflow: hidden; background: #0d151b; }

.cyan { --ink: #1cb8f0; }
.magenta { --ink: #ff48a8; }
.yellow { --ink: #ffe81c; }
.black { --ink: #dce2ec; }

main { display: grid; grid-template: auto minmax(0, 1fr) auto / minmax(0, 1fr); height: 100dvh; }

.masthead {
  display: flex;
  flex-wrap: wrap;
  align-items: center;
  gap: 0.3rem 1.4rem;
  padding: 0.55rem 1.1rem;
}
.masthead hgroup { flex: 1 1 14rem; min-width: 0; }
.masthead h1 { margin: 0; font-size: 1.6rem; line-height: 1.15; color: #fff6e4; }
.masthead hgroup p {
  margin: 0;
  overflow: hidden;
  white-space: nowrap;
  text-overflow: ellipsis;
  color: var(--muted-foreground);
}

.figures { display: flex; gap: 1.6rem; margin: 0; font-variant-numeric: tabular-nums; }
.figures dt { font-size: 0.75rem; color: var(--muted-foreground); white-space: nowrap; }
.figures dd { margin: 0; font-size: 1.15rem; font-weight: 600; white-space: nowrap; }

/* Its words are above it, as a figure's are, since the heading has little width to spare. */
.auto-pull {
  display: flex;
  flex-direction: column-reverse;
  align-items: center;
  gap: 0.25rem;
  font-size: 0.75rem;
  white-space: nowrap;
}

.stage { position: relative; overflow: hidden; border-block: 1px solid #26343e; }
.stage canvas { position: absolute; inset: 0; width: 100%; height: 100%; touch-action: none; }
.stage canvas:focus-visible { outline-offset: -2px; }
.stage .alert { position: absolute; inset: 1rem 1rem auto; }

/* page/messages.stet measures their room. The list scrolls with that, and slides down it to stay in
   the window. The widget sets its position and its greatest height inline. */
.toasts {
  --edge: min(1rem, var(--room-height) / 50);
  --tallest: calc(var(--room-height) - 2 * var(--edge));
  --toasts-inset: calc(var(--room-top) + var(--edge)) auto auto var(--edge);
  position: absolute !important;
  max-height: var(--tallest) !important;
  width: min(var(--widest, 21rem), var(--room-width) - 2 * var(--edge));
  overflow: hidden auto;
  translate: 0 min(var(--scrolled), var(--tallest) - 100%);
}

/* In a small room the letters shrink, so that the longest messages fit. --lines is how many letters
   high the room's side must be: 15 holds two of the longest announcements, and three need 19.
   tests/browser/messages.tests checks that they fit. */
.toast {
  gap: 0.2em;
  margin: 0;
  padding: calc(var(--edge) / 2) 0.2em calc(var(--edge) / 2) 0.6em;
  font-size: clamp(0.6rem, var(--room-side) / var(--lines, 15), 1rem);
  line-height: 1.12;
  box-shadow: none;
}
.toasts:has(.toast ~ .toast ~ .toast) { --lines: 19; }
.toast + .toast { margin-top: calc(var(--edge) / 3); }
.toast button { flex: none; width: 2em; min-width: 0; height: 2em; min-height: 0; padding: 0; }

.sign {
  position: absolute;
  font-size: 0.74rem;
  line-height: 1.15;
  letter-spacing: 0.04em;
  white-space: nowrap;
  color: #b4c6d2;
  text-shadow: 0 0 4px #000, 0 0 2px #000;
  font-variant-numeric: tabular-nums;
  pointer-events: none;
}
.sign.squawk {
  padding: 0.25rem 0.55rem;
  border-radius: 1rem;
  font-weight: 600;
  color: #1c1008;
  background: #ffb054;
  text-shadow: none;
}
/* The bin's sign can lie over the pale black belt. */
.sign.plaque { padding: 0 0.25rem; border-radius: 3px; color: #ecd4ff; background: #2c1c3c; }
.sign.caption { line-height: 1; letter-spacing: -0.02em; text-align: center; white-space: pre; }
.sign.stacked { width: min-content; text-align: center; white-space: normal; }

.bench {
  display: flex;
  flex-wrap: wrap;
  align-items: center;
  justify-content: space-between;
  gap: 0.4rem 1rem;
  padding: 0.55rem 1.1rem;
}
.bench .row { --gap: 0.35rem; }
.bench .rack { flex: 0 1 10rem; gap: 0; white-space: nowrap; font-variant-numeric: tabular-nums; }
.magnifier { position: relative; width: 7.4rem; height: 3rem; margin-inline: -0.5rem; }

.belts { display: grid; grid-template-columns: repeat(4, minmax(0, 8.2rem)); gap: 0.5rem; }
.belt {
  position: relative;
  padding: 0.25rem 0.3rem 0;
  border-top: 3px solid var(--ink);
  border-radius: 3px;
  background: #17222b;
}
.belt p {
  display: flex;
  align-items: center;
  justify-content: space-between;
  margin: 0;
  white-space: nowrap;
}
.belt .plate { width: auto; padding: 0 0 0 0.3rem; font-weight: 700; color: var(--ink); }
.belt .plate[aria-pressed="false"] { text-decoration: line-through; opacity: 0.6; }
.wet {
  position: absolute;
  inset: auto 0 100%;
  border-radius: 3px 3px 0 0;
  font-size: 0.7rem;
  font-weight: 600;
  line-height: 0.75rem;
  text-align: center;
  color: #10161c;
  background: var(--ink);
}
.delay { padding: 0 0.3rem; border-radius: 3px; font-variant-numeric: tabular-nums; }
.delay.slowest { color: #1c1008; background: #ffb054; }

.help { width: 38rem; }
.help h2 { outline: none; }
.help li + li { margin-top: 0.4rem; }
.help .shortcuts { font-size: 0.85rem; }

@media (max-width: 1000px) {
  .masthead { column-gap: 0.6rem; }
  .figures { gap: 0.8rem; }
}

@media (max-width: 900px) {
  .magnifier { display: none; }
}

@media (max-width: 820px) {
  .masthead hgroup { flex-basis: 10rem; }
  .masthead h1 { font-size: 1.2rem; }
  .figures dd { font-size: 0.9rem; }
}

@media (max-width: 700px) {
  .bench { padding: 0.55rem 0.7rem 0.4rem; column-gap: 0.4rem; font-size: 0.75rem; }
  .bench .rack { flex: 1 1 60%; grid-template-columns: 6.4rem 1fr; align-items: center; }
  .bench button { padding-inline: 0.45rem; font-size: inherit; }
  .bench .rack, .bench .loose { order: -1; }
  .belts { order: -2; width: 100%; gap: 0.25rem; }
  .belt { padding-inline: 0; }
  .belt .icon { min-width: 0; width: 1.2rem; }
  .masthead { padding: 0.4rem 0.7rem; column-gap: 0.5rem; }
  .masthead .reprint { padding-inline: 0.4rem; font-size: 0.8rem; }
  .figures { order: 1; width: 100%; gap: 0; justify-content: space-between; }
  .sign { font-size: 0.6rem; }
}

/* A card needs room for "Magenta" and "50.0 s", so they're stacked, or else the cards are. */
@media (380px < width <= 470px) {
  .belt p:first-child { flex-direction: column; line-height: 1.25; }
  .belt .plate { padding: 0; }
}

@media (max-width: 380px) {
  .belts { grid-template-columns: 1fr 1fr; row-gap: 0.6rem; }
  .auto-pull { order: 2; flex-direction: row; gap: 0.5rem; }
}

/* A short window scrolls, so that the controls don't squeeze the shop out. */
@media (max-height: 520px) {
  html, body { overflow: visible; }
  main { grid-template-rows: auto max(80dvh, 8rem) auto; height: auto; }
  .sign { font-size: 0.6rem; }
  .toasts { --widest: 42rem; }

  /* Here a message could lie over the help's button. */
  :root:has(:modal) .toasts { visibility: hidden; }
}
