@import "stet/look";

@palette { color: #0f6168 }

/* These inks match the ones in src/drawing/pen.stet. */
:root {
  --cream: #f4ead2;
  --orange: #f2762e;
  --rust: #b4460f;
  --teal: #0f6168;
  --black: #22302e;
  --font-sans: "Times New Roman", "Liberation Serif", Times, serif;
  --font-heading: var(--font-sans);
}

body {
  display: grid;
  place-content: center;
  min-height: 100dvh;
  margin: 0;
  background: radial-gradient(#41322a, #1d1714);
}

main {
  container-type: inline-size;
  padding: 0;
  background: none;
  color: var(--black);
}

/* --u is one unit of the paper, whose sizes are in src/rules/paper.stet. */
.leaf {
  --u: calc(100cqw / 1400);
  position: relative;
  height: calc(860 * var(--u));
  background: var(--cream);
  font-size: calc(19 * var(--u));
  line-height: 1.25;
  user-select: none;
  box-shadow:
    2px 1px #cbbd9c, 4px 2px #eadfc4, 6px 3px #bfb08e, 8px 4px #e2d6b8,
    3px 2px 0 12px #8a3a1c, 6px 14px 34px 14px #000a;
}

/* The page curves down into the binding. */
.leaf::after {
  content: "";
  position: absolute;
  inset: 0;
  background: linear-gradient(90deg, #3c240a70, #6b451a20 1.6%, transparent 5%);
  box-shadow: inset 0 0 calc(50 * var(--u)) #a5742d38;
  pointer-events: none;
}

.leaf > * { position: absolute; margin: 0 }
.leaf canvas, .surface { position: absolute; inset: 0; width: 100%; height: 100% }

/* A finger scrolls the page from the prose, but not from the figure. */
.surface { z-index: 1; touch-action: pan-y pinch-zoom }
.sky { position: absolute; inset: 6% 0 12% 40%; touch-action: none }
.cursor-broom { cursor: crosshair }
.cursor-open_hand { cursor: grab }
.cursor-closed_hand { cursor: grabbing }

.leaf > header { top: calc(62 * var(--u)); left: calc(84 * var(--u)); width: calc(450 * var(--u)) }

.running-head {
  margin: 0;
  padding-bottom: 0.5em;
  border-bottom: 3px double var(--teal);
  color: var(--teal);
  font-size: 0.74em;
  letter-spacing: 0.17em;
  text-transform: uppercase;
  white-space: nowrap;
}

h1 {
  margin: 0.66em 0 0;
  color: var(--teal);
  font-size: 2.2em;
  font-weight: 700;
  line-height: 1;
  letter-spacing: -0.01em;
  white-space: nowrap;
  text-shadow: 0.05em 0.04em #f2762ec0;
}

.caption, .inventory { left: calc(588 * var(--u)); width: calc(724 * var(--u)) }
.caption { top: calc(762 * var(--u)); text-align: center }
.caption p { margin: 0; font-size: 1.26em }
.caption b { color: var(--rust); font-variant: small-caps }
.caption i { animation: typed 0.7s steps(24) backwards }
.caption del { color: #75664c; font-style: italic; text-decoration-color: var(--orange) }

@keyframes typed { from { clip-path: inset(0 100% 0 0) } to { clip-path: inset(0) } }

.inventory {
  top: calc(43 * var(--u));
  display: flex;
  flex-wrap: wrap;
  justify-content: space-between;
  gap: 0 1em;
  font-size: 0.84em;
  white-space: nowrap;
}

.inventory div { display: flex; gap: 0.45em }
.inventory dt { color: var(--teal); font: inherit; font-weight: 700; font-variant: small-caps }
.inventory dd { margin: 0; font-style: italic }

/* It's stamped in the gap below the prose, once the letters have landed. */
.returned {
  top: calc(578 * var(--u));
  left: calc(300 * var(--u));
  width: 11.6em;
  padding: 0.15em 0;
  border: 0.26em double;
  border-radius: 0.4em;
  color: #5b3a8c;
  line-height: 1.05;
  text-align: center;
  white-space: nowrap;
  rotate: -4deg;
  animation: stamped 0.25s 1.2s ease-in backwards;
}

.returned strong { display: block; font-size: 1.4em; letter-spacing: 0.16em }
.returned :is(span, em) { margin-inline: 0.25em; font-size: 0.8em }

@keyframes stamped { from { scale: 1.6; opacity: 0 } }

/* The name field hangs from the top edge of its label, or of the window if that's scrolled past. */
.plumb-line { inset-block: -0.85em 0; width: 1px; pointer-events: none }
.plumb { position: sticky; inset-block: 5px; height: 1px }

/* A phone would zoom in on anything smaller. */
.plumb-line, #naming { font-size: max(16px, 23 * var(--u)) }

#naming { width: auto; min-width: 0; padding: 0; border: 0; border-radius: 0; background: none; box-shadow: 3px 2px var(--orange) }

#naming input {
  width: 7em;
  height: 1.7em;
  min-height: 0;
  padding: 0 0.4em;
  border: 0;
  border-radius: 0;
  outline: 1px solid var(--black);
  outline-offset: -4px;
  background: var(--cream);
  box-shadow: none;
  color: var(--black);
  font: inherit;
  text-align: center;
}

#naming input::selection { background: var(--teal); color: var(--cream) }

.exercises {
  z-index: 2;
  bottom: calc(56 * var(--u));
  left: calc(84 * var(--u));
  width: calc(450 * var(--u));
  pointer-events: none;
}

.exercises h2 {
  margin: 0 0 0.3em;
  padding-bottom: 0.35em;
  border-bottom: 1px solid var(--rust);
  color: var(--rust);
  font-size: 0.8em;
  letter-spacing: 0.17em;
  text-transform: uppercase;
}

.exercises ol { margin: 0; padding: 0; counter-reset: exercise }
.exercises li { position: relative; display: flex; align-items: baseline; gap: 0.4em; margin: 0 }
.exercises li::before { counter-increment: exercise; content: counter(exercise) "."; color: var(--rust); font-weight: 700 }
.done { color: var(--teal) }
.tick { position: absolute; top: -0.05em; left: -0.85em; color: var(--teal); font-size: 1.5em; animation: typed 0.3s }

.exercises button {
  margin-left: auto;
  padding: 0.42em 0;
  color: var(--teal);
  font: italic 0.9em / 1.25 var(--font-sans);
  text-decoration: underline dotted;
  white-space: nowrap;
  pointer-events: auto;
}

.exercises button[aria-disabled="true"] { opacity: 0.35 }

/* These are for the keyboard, so they show only once it has reached the exercises. They go in the
   bottom margin, since the stamp has the gap above. */
.others { position: absolute; top: 100%; right: 0; display: flex; align-items: baseline; gap: 0.6em; margin: 0; font-size: 0.9em }
.others button { padding: 0; font-size: 1em }
.exercises:not(:has(:focus-visible)) .others { clip-path: inset(50%) }

[role="tabpanel"] { margin: 0; padding: 0; perspective: 3000px }
.leaf { transform-origin: left; animation: turn 0.45s ease-out }

@keyframes turn { from { transform: rotateY(-14deg); opacity: 0.4 } }

footer { display: flex; align-items: end; gap: 8px; height: 40px; margin-top: 14px; white-space: nowrap }
[role="tablist"] { flex: 1; align-self: stretch; align-items: start; gap: 4px; margin: 0; border: 0; box-shadow: none }

/* The tabs hang out of the book like markers. */
[role="tab"] {
  height: 33px;
  min-height: 0;
  padding: 0 14px;
  border: 0;
  border-radius: 0 0 7px 7px;
  background: var(--teal);
  box-shadow: inset 0 5px 5px -3px #0008;
  color: var(--cream);
  font-size: 16px;
}

[role="tab"]:hover { height: 37px }
[role="tab"][aria-selected="true"] { height: 40px; background: var(--orange); color: #1d1714 }
footer > button { height: 34px; min-height: 0; padding-block: 0; border: 1px solid #f4ead266; background: none; color: var(--cream); font-size: 16px }
footer > button:hover { background: #f4ead222 }
footer :focus-visible { outline: 2px solid var(--cream); outline-offset: -3px }

@container (width < 860px) {
  .topic { position: absolute; width: 1px; overflow: hidden; clip-path: inset(50%) }
}

@media (prefers-reduced-motion: reduce) {
  .leaf, .caption i, .tick, .returned { animation: none }
}

.tall { margin-top: 8px }
.tall footer { position: sticky; z-index: 3; bottom: 0; height: 46px; margin: 5px -6px 0; padding: 0 6px 6px; background: #1d1714 }
.tall .leaf { --u: calc(100cqw / 760); height: calc(1960 * var(--u)); font-size: calc(28 * var(--u)); box-shadow: 0 0 0 5px #8a3a1c }
.tall .leaf > header { top: calc(30 * var(--u)); left: calc(54 * var(--u)); width: calc(660 * var(--u)) }
.tall h1 { margin-top: 0.45em }
.tall .sky { inset: calc(152 * var(--u)) 0 auto; height: calc(779 * var(--u)) }
.tall :is(.caption, .inventory) {
  z-index: 2;
  left: calc(24 * var(--u));
  width: calc(718 * var(--u));
  pointer-events: none;
}

/* These lie between the prose and the figure, so each line has bare paper for sentences to pass behind. */
.tall :is(.caption > :not(:empty), .inventory > div) {
  background: var(--cream);
  box-shadow: 0 0 0.2em 0.2em var(--cream);
}

.tall .caption > * { display: block; width: fit-content; margin-inline: auto }
.tall .leaf::after { z-index: 2 }

.tall .inventory { top: calc(872 * var(--u)); font-size: 0.7em }
.tall .returned { top: calc(1615 * var(--u)); left: calc(420 * var(--u)); font-size: 0.9em }
.tall .caption { top: calc(925 * var(--u)) }
.tall .caption p { font-size: 1.14em }
.tall .exercises { bottom: calc(36 * var(--u)); left: calc(54 * var(--u)); width: calc(660 * var(--u)) }

/* A button that gets the focus is scrolled clear of the footer. */
html:has(.tall) { scroll-padding-bottom: 46px }
