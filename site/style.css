@import "stet/look";

@palette { color: #922224; gray: warm }

:root {
  --font-sans: "Iowan Old Style", "Palatino Linotype", Palatino, Georgia, "Liberation Serif", serif;
  --font-heading: var(--font-sans);
  --font-size: 17px;
  --radius: 6px;
  --night: #1b1311;
  --paper: #f5ecd9;
  --ink: #2c1f1a;
  --faded: #6b584b;
  --rule: #d9c9a9;
  --madder: #922224;
}

body { margin: 0; background: var(--night) }

/* The loom, as it is in a wide window. The last part of this file has the other layouts. */

/* The panel gives way before the stage, whose least width keeps each row over 20px high. */
main {
  display: grid;
  grid-template-columns: minmax(16rem, 1fr) minmax(0, clamp(23rem, 40vw, 35rem));
  height: 100dvh;
}

.stage {
  container-type: size;
  display: grid;
  grid-template-columns: minmax(0, auto);
  place-content: center;
  background: radial-gradient(ellipse at 45% 45%, #40291d, var(--night) 75%);
}

.loom {
  /* These count knots. They must match scene.stet and chart.stet, or the rows' buttons won't lie
     over their bands. */
  --scene-width: 153; /* scene.width */
  --scene-height: 218; /* scene.height */
  --scene-left: 32; /* scene.left */
  --bands-top: 19; /* scene.top + chart.border, which is also the room below the bands */
  --chart-width: 117; /* chart.width */
  --band-height: 15; /* chart.band_height */

  /* A knot is as large as leaves room for the rows' names beside the picture. */
  --knot: min((100cqh - 1.5rem) / var(--scene-height), (100cqw - 13.5rem) / var(--scene-width));
  position: relative;
  height: calc(var(--knot) * var(--scene-height));
  width: calc(var(--knot) * var(--scene-width) + 12.5rem);

  /* 100cqw includes any scrollbar, so the room for that comes out of the rows' names. */
  max-width: 100%;
}

.layers, .layers canvas { position: absolute; width: calc(var(--knot) * var(--scene-width)); height: 100% }

/* The rows' buttons cover their bands, and run on past the carpet's edge. */
.rows {
  position: absolute;
  inset: calc(var(--knot) * var(--bands-top)) 0;
  left: calc(var(--knot) * var(--scene-left));
  display: flex;
  flex-direction: column-reverse;
  margin: 0;
  padding: 0;
  list-style: none;
}

.rows li { height: calc(var(--knot) * var(--band-height)); margin: 0 }

.rows button {
  display: grid;
  grid-template-columns: 1.35rem minmax(0, 1fr);
  align-content: center;
  align-items: baseline;
  gap: 0 0.2rem;
  width: 100%;
  height: 100%;
  min-height: 0;
  padding: 0 0.3rem 0 calc(var(--knot) * var(--chart-width) + 0.6rem);
  font-size: clamp(0.7rem, var(--knot) * 4, 1rem);
  line-height: 1.15;
  text-align: start;
  white-space: normal;
  color: #dccaa9;
  background: none;
  border-radius: 0 5px 5px 0;
  opacity: 1;

  /* In a low stage, a whole margin would push the row itself out of sight. */
  scroll-margin-block: min(var(--knot) * var(--knots-around, 24), 50cqh - var(--knot) * var(--band-height) / 2);
}

/* Where the loom scrolls, this shows the whole outline of a mend that's two rows from the one in hand. */
.rows:has(.mended) button { --knots-around: 32 }

.rows button:enabled:hover { color: #fff6e0; background: rgb(255 232 190 / 0.1) }
.rows button.current { color: #fff6e0; box-shadow: 0 0 0 1.5px #f0e2c4 }
.rows button:focus-visible { outline: 3px solid #ecbc54; outline-offset: 0 }
.rows .age { color: #b09a7c; font-variant-numeric: tabular-nums }
.rows .note { grid-column: 2; font-size: 0.88em; font-style: italic }

/* The panel */

.paper {
  display: grid;
  grid-template-rows: minmax(0, 1fr) auto;
  grid-template-columns: minmax(0, 1fr);
  min-height: 0;
  color: var(--ink);
  background: var(--paper);
  border-left: 5px double var(--madder);
}

.panel {
  display: flex;
  flex-direction: column;
  gap: 1.1rem;
  overflow-y: auto;
  padding: 1.3rem 1.7rem;
}

.panel section { display: grid; gap: 0.65rem }
.panel :is(h1, h2, h3, p, blockquote) { margin: 0 }
#heading, #detail, #sung, #alternatives { outline: none }
.panel h2:not(.eyebrow) { font-size: 1.5rem; line-height: 1.15; letter-spacing: -0.01em }
.panel button:not(.plain, .primary, .ghost) { color: var(--ink); background: #e8dabb }
.panel button:not(.plain, .primary):enabled:hover { background: #dfcda6 }
.panel button.small[aria-pressed=true]:is(:enabled, :enabled:hover) { color: var(--paper); background: var(--ink) }
.aside { font-size: 0.92rem; color: var(--faded) }
.aside b { color: var(--kind) }

.eyebrow {
  font-size: 0.75rem;
  font-weight: 700;
  letter-spacing: 0.12em;
  text-transform: uppercase;
  color: var(--faded);
}

h2.eyebrow { color: var(--madder) }
.prompt { font-size: 1.17rem; line-height: 1.35 }

.panel .welcome { gap: 1.3rem; margin-block: auto; font-size: 1.1rem }
.welcome h1 { font-size: clamp(2.1rem, 4vw, 3.3rem); line-height: 1; color: var(--madder) }
.welcome button { padding: 0.7rem 1.2rem; height: auto; font-size: 1.05rem }

/* Verses */

.person { --kind: #a8322c }
.skill { --kind: #7d5a00 }
.possession { --kind: #1f5b8a }

.verse { padding: 0; border: 0; font-size: 1.12rem; font-style: italic; line-height: 1.42; color: var(--ink) }
.verse p { padding-left: 1.2em; text-indent: -1.2em }
.verse b { color: var(--kind) }

.panel .sung { gap: 0.35rem; padding-bottom: 1rem; border-bottom: 1px solid var(--rule) }

@media (prefers-reduced-motion: no-preference) {
  .sung .verse p { animation: sing 0.6s both }
  .sung .verse p:nth-child(2) { animation-delay: 0.2s }
  .sung .verse p:nth-child(3) { animation-delay: 0.4s }
  .sung .verse p:nth-child(4) { animation-delay: 0.6s }
}

@keyframes sing { from { opacity: 0; translate: 0 0.3em } }

/* Choices */

.cards { display: grid; gap: 0.5rem }
#cards { scroll-margin-block: 0.6rem }

/* Only a narrow window shows the button that leads to the cards. */
.to-mends { display: none; flex: none }

.option {
  display: grid;
  justify-content: stretch;
  gap: 0.25rem;
  width: 100%;
  padding: 0.55rem 0.85rem 0.65rem;
  text-align: start;
  white-space: normal;
  background: #fffaf0;
  border: 1px solid var(--rule);
  border-radius: var(--radius);
  box-shadow: 0 1px 2px rgb(80 50 20 / 0.12);
  cursor: pointer;
}

.option strong { font-size: 1.1rem }
.option:enabled:hover { border-color: var(--madder); box-shadow: 0 0 0 1px var(--madder) }
.option:disabled { opacity: 1; color: var(--faded); background: none; border-style: dashed; box-shadow: none; cursor: not-allowed }
.option:disabled canvas { opacity: 0.5 }

.terms { display: grid; gap: 0.2rem }
.term { font-size: 0.92rem; line-height: 1.4; color: var(--faded) }
.term small { font-size: 0.82rem }
.prospect { font-size: 0.95rem; font-style: italic; line-height: 1.3; color: var(--ink) }
.cost { color: var(--madder) }
.gifts .chip-of, .belongings .chip-of { margin-right: 0.6rem }
.belongings { line-height: 2.1 }

.chip-of { display: inline-block; font-weight: 700; white-space: nowrap; color: var(--kind) }

.chip-of canvas {
  display: inline-block;
  width: 26px;
  height: 26px;
  margin-right: 0.3rem;
  vertical-align: middle;
  background: #2a2040;
  border-radius: 3px;
  image-rendering: pixelated;
}

.option.early { grid-template-columns: auto 1fr auto; align-items: center; gap: 0.6rem; padding-block: 0.55rem }
.option.early svg { color: var(--madder) }
.option.early small { font-size: 0.88rem; color: var(--faded) }

/* The tally, the list of changes, and an open row */

.panel .tally { gap: 0.5rem; padding-bottom: 1rem; border-bottom: 1px solid var(--rule) }
.strip { display: flex; gap: 3px }
.strip span { flex: 1; font-size: 0.78rem; line-height: 1.7; text-align: center }
.legend { display: flex; flex-wrap: wrap; gap: 0 0.9rem; margin: 0; padding: 0; list-style: none; font-size: 0.92rem }
.legend li { margin: 0 }

.changes { margin: 0; padding: 0; list-style: none; font-size: 0.95rem }
.changes:empty { display: none }
.changes li { margin: 0.15rem 0 }

.panel .detail { gap: 0.45rem }
.detail header { display: flex; align-items: center; justify-content: space-between }
.detail .eyebrow { color: var(--madder) }
.detail .lack { color: var(--madder) }
.detail mark { margin-left: 0.2em; padding: 0.05em 0.25em; color: var(--ink); background: #f3d68e; border-radius: 3px }

/* The tools, and their notices */

.tools {
  container-type: inline-size;
  display: flex;
  flex-wrap: wrap;
  justify-content: space-around;
  padding: 0.3rem;
  background: #ebdfc4;
  border-top: 1px solid var(--rule);
}

.tools > button { gap: 0.25rem; padding-inline: 0.25rem; font-size: 0.85rem }
.tools > .other-lives { color: var(--madder) }
.toasts { --toasts-inset: auto auto 1rem 1rem }

/* Six buttons only fit across a narrow panel if each has its name under its icon. */
@container (max-width: 27rem) {
  .tools:has(.other-lives) > button { flex-direction: column; gap: 0; height: auto; min-height: 0; padding-block: 0; font-size: 0.8rem; line-height: 1.15 }
}

/* Both dialogs */

dialog:has(.song, .sampler) { max-width: none; color: var(--ink); background: var(--paper) }
.dialog-header { display: flex; align-items: center; justify-content: space-between }
.dialog-header h2 { font-size: 1.8rem; color: var(--madder) }

/* The whole song */

dialog:has(.song) { width: min(36rem, 100vw - 1.5rem) }
.song { display: grid; gap: 1.5rem }
.song section { display: grid; gap: 0.35rem }
.song :is(h2, h3, p, blockquote) { margin: 0 }
.difference { justify-self: start; padding: 0.05em 0.4em; font-size: 0.88rem; background: #f3d68e; border-radius: 3px }

/* The sampler of her other lives */

dialog:has(.sampler) { width: min(44rem, 100vw - 1rem); padding: clamp(0.6rem, 2.5vw, 1.4rem) }
.sampler { --cell: clamp(0.8rem, 4vw, 1.9rem); display: grid; grid-template-columns: minmax(0, 1fr); gap: 0.6rem }
.sampler :is(h2, p, .icon) { margin: 0 }
.sampler .data-table { margin: 0; padding: 0 }
.sampler table { width: 100%; min-width: 0; table-layout: fixed; font-size: clamp(0.75rem, 3.3vw, 1rem) }
.sampler :is(th, td) { width: var(--cell); padding: 0.2rem 1px; line-height: 1.15; text-align: center; background: none; border-color: var(--rule) }
.sampler th { font-size: 0.85em; color: var(--faded) }
.sampler td { height: 2.2rem }
.sampler :is(th, td):first-child { width: calc(var(--cell) + 0.3rem); color: var(--faded) }
.sampler :is(th, td):nth-child(2) { width: auto; padding-left: 0.25rem; text-align: start; white-space: normal }
.sampler :is(th, td):last-child { width: calc(var(--cell) + 2.6rem); padding-right: 0.25rem; text-align: end }
.sampler .row-link { text-align: start }
.sampler tr:has(.row-link):hover td { background: #ebdfc4 }
.sampler tr:has([aria-current=true]) td { background: #fffaf0 }
.sampler tr:has([aria-current=true]) td:first-child { color: var(--paper); background: var(--madder) }
.sampler [aria-current=true] { font-weight: 700; color: var(--madder) }

/* The look exempts what's pressed or current from a high-contrast theme, which would leave it in our
   colors. */
@media (forced-colors: active) {
  .sampler [aria-current=true] { color: HighlightText }
  .rows button { forced-color-adjust: auto }
  .rows button.current:not(:focus-visible) { outline: 2px solid Highlight }
}

/* The fates. Each has a dye. A high-contrast theme has no colors to spare, so for that each also has
   a pattern and an edge, in the color of the theme's text. */

.unpicked { --dye: #fff6e0; --edge: none; --pattern: linear-gradient(CanvasText 0 0) center / 100% 2px no-repeat }
.held { --dye: #a5c08c; --edge: none; --pattern: CanvasText }
.substituted { --dye: #ecbc54; --edge: 1px solid CanvasText; --pattern: repeating-linear-gradient(135deg, CanvasText 0 1.4px, Canvas 0 4.24px) }
.hole { --dye: #f08a6c; --edge: 1px dotted CanvasText; --pattern: none }
.mended { --dye: #9cc6e2; --edge: 2px solid CanvasText; --pattern: none }

/* A hole's words are struck out. */
.rows .title:has(+ .hole) { text-decoration: line-through }
.detail.hole .verse { font-size: 1rem; color: var(--faded); text-decoration: line-through rgb(146 34 36 / 0.45) }

/* A fate is marked in the strip, in the sampler's cells, before a key or a change, and by a row's
   note. The small layouts draw that note as a bar, with the --bar values below. */
.fate { display: block; height: 1.4rem }
.legend li::before, .changes li::before { content: ""; display: inline-block; width: 0.7em; height: 0.7em; margin-right: 0.35em }
.strip span, .fate, .legend li::before, .changes li::before { transition: background 0.6s }
.rows .note { color: var(--bar-fill) }

/* In our own colors, a mark is filled with its dye, but off the loom a hole is a dashed outline. */
@media (forced-colors: none) {
  .strip span, .fate { background: var(--dye); border-radius: 3px }
  .legend li::before, .changes li::before { background: var(--dye); border-radius: 2px }
  .strip .hole, .fate.hole, .legend .hole::before { color: var(--madder); background: none; outline: 1.5px dashed var(--madder); outline-offset: -1.5px }
  .rows .note { --bar-fill: var(--dye); --bar-edge: none; --bar-height: 4px; --bar-radius: 2px }
}

/* In a high-contrast theme, it has its pattern and its edge. Those go under the strip's ages, and
   need a taller bar, for which a row's age makes room. */
@media (forced-colors: active) {
  .strip span::after { content: ""; display: block; height: 10px }
  .strip span::after, .fate, .legend li::before, .changes li::before { forced-color-adjust: none; background: var(--pattern); border: var(--edge) }
  .rows .note { --bar-fill: var(--pattern); --bar-edge: var(--edge); --bar-height: clamp(6px, var(--knot) * 4, 10px); --bar-radius: 0; max-width: 100% }
  .rows button { --age-line-height: 1 }
}

/* The layouts. There are four, and a rem in these queries is the browser's own, usually 16px.

   Layout    The window is                          The loom is         A row shows
   wide      over 56rem wide and over 30rem high    beside the panel    its age, name and note
   tablet    upright, and 36rem to 56rem wide       above the panel     its age, name and note
   phone     up to 35rem wide, or 36rem if upright  above the panel     its age and a bar
   sideways  anything else                          beside the panel    its age and a bar

   Below 56rem, the rows' names and the panel don't both fit beside the carpet. Below 36rem, the
   names don't fit even without the panel. Below 35rem, the panel doesn't fit even without them. */

/* In all but the wide layout, the stage is a window on the loom that follows the row in hand. */
@media (max-width: 56rem), (max-height: 30rem) {
  .stage { place-content: safe center; overflow: hidden auto }
}

/* Tablet and phone: the loom is above the panel. */
@media (max-width: 56rem) and (orientation: portrait), (max-width: 35rem) {
  main { grid-template: 40dvh minmax(0, 1fr) / minmax(0, 1fr) }
  .loom { --knot: min((100cqw - 13.5rem) / var(--scene-width), 3.6px) }
  .paper { border-left: 0; border-top: 5px double var(--madder) }
}

/* Phone and sideways: a row keeps its age, and its note becomes a bar that shows its fate. */
@media (max-width: 36rem), (max-height: 30rem), (max-width: 56rem) and (orientation: landscape) {
  .loom { --knot: min((100cqw - 2rem) / var(--scene-width), 3px); width: calc(var(--knot) * var(--scene-width) + 1.5rem) }

  .rows button {
    grid-template-columns: minmax(0, 1.2rem);
    padding-left: calc(var(--knot) * var(--chart-width) + 0.4rem);
    font-size: 0.85rem;
    line-height: var(--age-line-height, 1.15);
  }

  .rows .title { position: absolute; width: 1px; height: 1px; overflow: hidden; clip-path: inset(50%) }

  .rows .note {
    grid-column: 1;
    width: 1rem;
    height: var(--bar-height);
    overflow: hidden;
    color: transparent;
    background: var(--bar-fill);
    border: var(--bar-edge);
    border-radius: var(--bar-radius);
    forced-color-adjust: none;
  }
}

/* Up to 36rem wide, in either of those, the words are smaller and closer. */
@media (max-width: 36rem) {
  :root { --font-size: 16px }
  .panel { gap: 0.8rem; padding: 0.9rem 1rem }
  .prompt, .verse, .option strong, .panel .welcome { font-size: 1.02rem }
  .panel .welcome { gap: 0.7rem }
  .toasts { --toasts-inset: 1rem 1rem auto 1rem }
}

/* The way to a hole's mends waits at the foot of a narrow window's panel, if there's room to clear
   the verse. */
@media (max-width: 56rem) and (min-height: 40rem) {
  .to-mends { display: inline-flex; position: sticky; bottom: 0; box-shadow: 0 0.5rem 0.4rem 0.9rem var(--paper) }
  .panel:has(.to-mends) { scroll-padding-bottom: 4rem }
}
