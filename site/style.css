@import "stet/look";

@palette { color: #1f6b5a; gray: warm }

:root {
  --font-heading: "Iowan Old Style", "Palatino Linotype", Palatino, Georgia, "Liberation Serif", serif;
  --radius: 8px;
  --desk: light-dark(#f4f0e8, #12100e);

  /* The mat and what lies on it look the same in light and dark. */
  --mat: #2b6b5c;
  --mat-text: #e3f3ec;
  --paper: #fffdf7;
  --blank-paper: #bcd8cd;
  --ink: #1c1a22;
  --guide: #3f8fbd;
  --cut: #d9442b;
  --protect: #e39a12;
}

html, body { background: var(--desk) }

h2, h3 { font-family: var(--font-heading) }

/* The frame */

.app {
  display: grid;
  grid-template-columns: minmax(0, 1fr) 21rem;
  gap: 0 1.5rem;
  align-items: start;
  max-width: 110rem;
  margin: 0 auto;
  padding: 0 1.25rem 1.25rem;
}

.top {
  grid-column: 1 / -1;
  display: flex;
  flex-wrap: wrap;
  align-items: center;
  gap: 0.5rem 2rem;
  padding: 0.75rem 0;
}

.top h1 { margin: 0; font-size: 1.7rem; line-height: 1.1 }
.top hgroup p { margin: 0; font-size: 0.8rem; color: var(--muted-foreground) }

.download { margin-inline-start: auto }
.top [role=tablist] { border: 0 }
.step-number {
  display: inline-grid;
  place-items: center;
  width: 1.35rem;
  height: 1.35rem;
  border-radius: 50%;
  background: var(--border);
  font-size: 0.75rem;
}

[aria-selected=true] .step-number { background: var(--primary); color: var(--primary-foreground) }
main [role=tabpanel] { padding: 0 }

/* The summary and the settings */

aside {
  position: sticky;
  top: 1rem;
  border: 1px solid var(--border);
  border-radius: 14px;
  background: var(--card);
}

aside > section { display: grid; gap: 0.55rem; padding: 1rem 1.1rem }
aside > section + section { border-top: 1px solid var(--border) }
aside :is(h2, p) { margin: 0 }
.summary h2 { font-size: 1.75rem; line-height: 1.1 }
.summary h2 + p { color: var(--muted-foreground) }

.wall {
  width: 100%;
  height: 8.5rem;
  border-bottom: 2px solid var(--border);
  border-radius: 8px 8px 0 0;
  background: var(--desk);
}

.wall .ink { stroke-width: 0.5 }
.wall .tile { stroke: var(--border) }
.person { fill: light-dark(#b9b0a0, #565d58) }
.settings header { display: flex; align-items: center; justify-content: space-between }
.settings h2 { font-size: 1.1rem }
.fields { display: grid; grid-template-columns: repeat(3, minmax(0, 1fr)); gap: 0.45rem }
.fields.four { grid-template-columns: repeat(4, minmax(0, 1fr)) }
.fields label { font-size: 0.8rem; font-weight: 400; gap: 0.2rem }
.fields .double { grid-column: span 2 }
.fields .input { gap: 0.1rem; padding-inline: 0.45rem }
.fields input { min-width: 0; width: 100%; padding-inline: 0 }
.refusal { order: 1; grid-column: 1 / -1 }

/* The mat, and a poster on it */

.mat {
  --rule: rgb(255 255 255 / 0.07);
  --main-rule: rgb(255 255 255 / 0.13);
  position: relative;
  display: grid;
  place-items: center;
  overflow: hidden;
  border-radius: 14px;
  color: var(--mat-text);
  background:
    linear-gradient(var(--main-rule) 1px, transparent 0) center / 100px 100px,
    linear-gradient(90deg, var(--main-rule) 1px, transparent 0) center / 100px 100px,
    linear-gradient(var(--rule) 1px, transparent 0) center / 20px 20px,
    linear-gradient(90deg, var(--rule) 1px, transparent 0) center / 20px 20px,
    var(--mat);
}

svg :is(.ink, .tile, .zone, .sides) { vector-effect: non-scaling-stroke }

.ink {
  fill: none;
  stroke: var(--ink);
  stroke-width: 1.4;
  stroke-linecap: round;
  stroke-linejoin: round;
}

.tile { fill: var(--paper); stroke: #9cc6de; stroke-width: 1 }
.tile.blank { fill: var(--blank-paper) }
.tile-numbers { fill: var(--guide); font-weight: 600; user-select: none }
.zone { fill: var(--protect); fill-opacity: 0.22; stroke: var(--protect); stroke-width: 1.5 }

/* Drawing */

.toolbar { display: flex; flex-wrap: wrap; align-items: center; gap: 0.4rem; margin-bottom: 0.6rem }
.toolbar .end { margin-inline-start: auto }
.toolbar .icon[aria-pressed=true] { background: var(--primary); color: var(--primary-foreground) }
.hints { display: flex; flex-wrap: wrap; justify-content: space-between; gap: 0 1.5rem }
.hints p { margin: 0.5rem 0 0; font-size: 0.85rem; color: var(--muted-foreground) }
[role=menuitem] small { margin-inline-start: auto; padding-inline-start: 1.5rem }

.board {
  display: block;
  width: min(100% - 1.5rem, max(100dvh - 13rem, 22rem) * 4 / 3);
  margin: 0.75rem 0;
  overflow: visible;
  cursor: crosshair;
  touch-action: none;
}

.board > * { pointer-events: none }
.board.tool-eraser { cursor: cell }

.board-edge {
  fill: none;
  stroke: #9fc4b8;
  stroke-dasharray: 1 4;
  vector-effect: non-scaling-stroke;
}

.invitation {
  fill: var(--mat-text);
  opacity: 0.6;
  font: italic 6px var(--font-heading);
  text-anchor: middle;
  user-select: none;
}

.mirror { stroke: var(--protect); stroke-dasharray: 6 5; vector-effect: non-scaling-stroke }
.draft .ink { stroke-width: 2; filter: drop-shadow(0 0 0.15px white) drop-shadow(0 0 0.15px white) }

/* Placing the seams */

.sliding-grid {
  display: block;
  width: 100%;
  height: max(100dvh - 21rem, 20rem);
  cursor: grab;
  touch-action: none;
}

.sliding-grid:active { cursor: grabbing }
.sliding-grid:focus-visible { outline: 2px solid white; outline-offset: -4px; border-radius: 14px }
.sliding-grid .ink { stroke-width: 1.1 }
.sliding-grid .tile { stroke: var(--paper) }

.seams {
  fill: none;
  stroke: var(--cut);
  stroke-width: 1.2;
  stroke-dasharray: 5 3;
  vector-effect: non-scaling-stroke;
}

.skipped {
  fill: rgb(0 0 0 / 0.12);
  stroke: rgb(255 255 255 / 0.35);
  stroke-dasharray: 2 4;
  vector-effect: non-scaling-stroke;
}

.crowding { fill: #7b5be0; fill-opacity: 0.55; shape-rendering: crispEdges }
.zone.crossed { fill: var(--cut); fill-opacity: 0.35; stroke: var(--cut) }

.mat-note {
  position: absolute;
  inset: auto auto 0.5rem 0.5rem;
  margin: 0;
  padding: 0.15rem 0.5rem;
  border-radius: 6px;
  background: var(--mat);
  font-size: 0.78rem;
  pointer-events: none;
}

.stages {
  display: grid;
  grid-template-columns: repeat(auto-fit, minmax(12.5rem, 1fr));
  gap: 0.6rem;
  margin: 0.6rem 0 0;
  padding: 0;
  list-style: none;
}

.stages > li {
  display: grid;
  align-content: start;
  gap: 0.4rem;
  margin: 0;
  padding: 0.75rem 0.85rem;
  border: 1px solid var(--border);
  border-radius: 12px;
  background: var(--card);
  font-size: 0.85rem;
}

.stages :is(h3, p) { margin: 0 }
.stages h3 { font-size: 1.02rem }
.stages svg { border-radius: 5px; background: var(--mat) }
.figure b { display: block; font: 700 1.3rem/1.2 var(--font-heading); color: var(--primary-text) }
.figure > span { color: var(--muted-foreground) }
.option small span { display: block }
.trimmed { height: 5.2rem }
.trimmed .ink { stroke-width: 0.5 }

.option {
  display: flex;
  align-items: center;
  justify-content: start;
  gap: 0.55rem;
  padding: 0.3rem;
  border-radius: 8px;
  text-align: start;
}

.option[aria-pressed=true] { outline: 2px solid var(--primary); outline-offset: -1px }
.option:focus-visible { outline: 2px dashed var(--foreground) }
.option svg { flex: none; width: 3.1rem; height: 2.7rem; padding: 3px }
.option .tile { stroke: var(--mat); stroke-width: 0.75 }
.option small { display: block; font-size: 0.75rem; color: var(--muted-foreground) }

.swatch {
  display: inline-block;
  width: 0.75em;
  height: 0.75em;
  margin-inline-end: 0.35em;
  border: 1px solid var(--mat);
  background: var(--blank-paper);
}

/* Printing and gluing */

.spread {
  grid-template-columns: repeat(auto-fit, minmax(17rem, 1fr));
  gap: 1.25rem;
  padding: 0.9rem 1.1rem;
  place-items: stretch;
}

.spread > section {
  display: grid;
  grid-template-rows: 2rem max(100dvh - 24rem, 19rem) minmax(2.5rem, auto);
  gap: 0.5rem;
  min-width: 0;
}

.legend, .pager {
  display: flex;
  align-items: center;
  justify-content: center;
  gap: 1rem;
  margin: 0;
  padding: 0;
  font-size: 0.88rem;
}

.legend li { display: flex; align-items: center; gap: 0.4rem; margin: 0 }
.pager span { min-width: 8rem; text-align: center }
.sign { width: 1.5rem }
.sign.cut { border-top: 2px dashed #ff8a73 }
.sign.glue { border-top: 6px solid #ffe69a }

/* The padding keeps the zoom buttons off the last row, and the lines don't thicken as it's zoomed. */
.map {
  --line: calc(1px / var(--scale));
  display: block;
  box-sizing: border-box;
  width: 100%;
  height: 100%;
  padding-bottom: 2.75rem;
}

.printed text {
  font-family: Helvetica, Arial, "Liberation Sans", sans-serif;
  text-rendering: geometricPrecision;
  white-space: pre;
}

.pick { fill: transparent; cursor: pointer; vector-effect: non-scaling-stroke }
.pick.skipped { fill: rgb(0 0 0 / 0.12); stroke-width: var(--line) }
.pick:hover { fill: rgb(63 143 189 / 0.12) }
.pick.picked { fill: rgb(63 143 189 / 0.18); stroke: var(--guide); stroke-width: calc(2.5 * var(--line)) }
.pick.skipped:hover { fill: rgb(255 255 255 / 0.15) }
.pick:focus { outline: none }
.pick:focus-visible { stroke: var(--protect); stroke-width: calc(4 * var(--line)); stroke-dasharray: none }

.plus {
  stroke: var(--mat-text);
  stroke-width: calc(1.5 * var(--line));
  opacity: 0.8;
  vector-effect: non-scaling-stroke;
}

.choice { display: flex; align-items: center; gap: 0.75rem }
.choice button { flex: none }
.choice p { margin: 0; font-size: 0.8rem; line-height: 1.25 }

@media print { .plus, .pick.skipped, .choice { display: none } }

.preview { min-height: 0 }
.printout { display: block; width: 100%; height: 100% }

.assembly {
  display: grid;
  grid-template-columns: minmax(0, 1fr) minmax(0, 2.1fr);
  gap: 1rem 1.5rem;
  margin-top: 1.1rem;
}

.assembly :has(> table) {
  margin: 0;
  padding: 0;
  border: 1px solid var(--border);
  border-radius: 12px;
}

.assembly td { font-size: 0.85rem }
.assembly h2 { margin: 0 0 0.5rem; font-size: 1.15rem }
.assembly ol { margin: 0; padding-inline-start: 1.2rem; font-size: 0.9rem }
.assembly li + li { margin-top: 0.45rem }

/* Pasting or opening a drawing */

dialog.import { width: min(48rem, 100vw - 2rem); max-width: none }
dialog.import form { max-width: none }
dialog.import footer .end { margin-inline-start: auto }

.import-panes {
  display: grid;
  grid-template-columns: repeat(auto-fit, minmax(15rem, 1fr));
  gap: 0.75rem;
}

.import-panes textarea {
  height: 17rem;
  max-height: none;
  font: 0.82rem/1.5 ui-monospace, monospace;
  resize: none;
}

.import-preview {
  position: relative;
  display: grid;
  place-content: center;
  gap: 0.3rem;
  padding: 0.6rem;
  border-radius: var(--radius);
  background: var(--muted);
  text-align: center;
}

.import-preview svg {
  height: 13rem;
  max-width: 100%;
  margin: auto;
  border-radius: 4px;
  background: var(--paper);
}

.import-preview p { margin: 0; font-size: 0.85rem }
.import-options { display: flex; flex-wrap: wrap; gap: 0.5rem 1.5rem }
.import-preview.out-of-date > :not(.working) { opacity: 0.35 }

/* It lies over the preview, so that nothing moves under the pointer when it comes and goes. */
.import-preview .working {
  position: absolute;
  inset: 50% 0.5rem auto;
  z-index: 1;
  width: fit-content;
  margin: auto;
  padding: 0.4rem 0.7rem;
  border-radius: var(--radius);
  background: var(--card);
  translate: 0 -50%;
}

.working .spinner { display: inline-block; margin-inline-end: 0.5rem; vertical-align: middle }

/* Tracing a picture */

dialog.import.with-picture {
  --picture-height: max(100dvh - 25rem, 12rem);
  --preview-height: min(var(--picture-height) - 2rem, 21rem);
  width: min(66rem, 100vw - 2rem);
}

/* It has room for all that it may say, or the dialog would move while a corner was being dragged. */
.with-picture .import-preview { min-height: calc(var(--preview-height) + 4.75rem) }
.with-picture .import-preview svg { height: var(--preview-height) }

/* The padding is for the corners' handles. */
.picture-pane {
  display: grid;
  place-items: center;
  padding: 22px;
  border-radius: var(--radius);
  background: var(--mat);
}

.framed {
  --frame: var(--protect);
  position: relative;
  width: min(100%, var(--picture-height) * var(--shape));
  aspect-ratio: var(--shape);
  user-select: none;
}

.framed > :is(img, svg) { position: absolute; width: 100%; height: 100%; pointer-events: none }
.framed > img { background: white }

/* On a layer of its own, the frame can move without the photo being drawn again. */
.framed > svg { overflow: visible; will-change: transform }
.framed .outside { fill: rgb(0 0 0 / 0.5); fill-rule: evenodd }
.framed .sides { fill: none; stroke: var(--frame); stroke-width: 2 }
.framed.flawed { --frame: var(--cut) }

.framed .handle {
  position: absolute;
  width: 44px;
  height: 44px;
  padding: 0;
  border-radius: 50%;
  background: radial-gradient(#0000 7px, white 8px 9px, var(--frame) 10px 13px, #0000 14px);
  translate: -50% -50%;
  cursor: grab;
  touch-action: none;
  will-change: transform;
}

.framed .handle:focus-visible { outline: 2px solid white; outline-offset: -6px }

.picture-controls {
  display: grid;
  grid-template-columns: repeat(auto-fit, minmax(8rem, 1fr));
  align-items: center;
  gap: 0.5rem 1.25rem;
}

.picture-controls label { align-self: start }

@media print { .picture-pane { display: none } }

/* Narrow screens */

@media (max-width: 60rem) {
  .app { grid-template-columns: minmax(0, 1fr); gap: 0.75rem; padding-inline: 0.75rem }
  .top { gap: 0.5rem; padding-bottom: 0 }
  .top [role=tablist] { order: 1; width: 100% }
  aside { position: static }
  .assembly { grid-template-columns: minmax(0, 1fr) }
}

@media (max-width: 36rem) {
  .top hgroup p, .tool-name, .step-number { display: none }
  .toolbar .end { margin-inline-start: 0 }
  .board { width: calc(100% - 0.75rem); margin: 0.4rem 0 }
  dialog.import.with-picture { --preview-height: 9rem }
  .sliding-grid { height: 21rem }
  .spread > section { grid-template-rows: minmax(2rem, auto) 18rem minmax(2.5rem, auto) }
}
