/* The width of an open quarter hour. It's registered so that it's worked out once, on the rows. */
@property --unit { syntax: "<length>"; inherits: true; initial-value: 4px }

.frame {
  --head-width: 11.5rem;
  --zoom: 1;
  container-type: inline-size;
  isolation: isolate;
  border: var(--rule);
  border-top: 0;
  user-select: none;
}

.frame.zoomed { --zoom: 2.5 }

.heading, .board { overflow: auto hidden }
.board { isolation: isolate; scroll-padding-left: var(--head-width) }

.heading {
  position: sticky;
  top: 0;
  z-index: 1;
  border-top: var(--rule);
  background: var(--background);
  scrollbar-width: none;
}

.heading-rows, .board-rows {
  --unit: calc(max(100cqw - var(--head-width), 56rem) * var(--zoom) / 5 / var(--day-width));
  position: relative;
  width: calc(var(--head-width) + var(--days) * var(--day-width) * var(--unit));
  overflow: clip;
}

/* With no height it couldn't scroll, so the first car would be out of line with the heading. */
.board-rows { min-height: 1px }

.placed {
  position: absolute;
  inset-block: 0;
  left: calc(var(--left) * var(--unit));
  width: calc(var(--width) * var(--unit));
}

.board-row {
  display: grid;
  grid-template: "head numbers" auto "head track" var(--row-height) / var(--head-width) minmax(0, 1fr);
}

.track { grid-area: track; position: relative; isolation: isolate }
.row-head, .track { border-top: 1px solid light-dark(#0002, #fff2) }

.board-row > .row-head {
  grid-area: head;
  position: sticky;
  left: 0;
  z-index: 1;
  display: grid;
  grid-template-columns: minmax(0, 1fr);
  gap: 0;
  align-content: center;
  padding-inline: 0.75rem 0.4rem;
  border-right: 1px solid var(--foreground);
  background: var(--background);
  border-radius: 0;
  outline-offset: -2px;
  text-align: start;
  white-space: nowrap;

  > * { overflow: hidden; text-overflow: ellipsis }
  .muted, .ready { font-size: 0.78rem }
  .ready { line-height: 1.2; white-space: normal }
}

.collected { color: var(--success); font-weight: 700 }

/* The vehicle and the customer share the room evenly if both need it. The number is never cut. */
.car-name {
  display: grid;
  grid-template-columns: repeat(2, minmax(0, max-content)) max-content;
  align-items: baseline;
  white-space: pre;

  > * { overflow: hidden; text-overflow: ellipsis }
}

/* Days and nights */

.backdrop { position: absolute; inset: 0 0 0 var(--head-width) }

.open-hours {
  background: linear-gradient(to left, light-dark(#0000000d, #ffffff0f) 1px, transparent 0);
  background-size: calc(4 * var(--unit));
}

.closed-hours span {
  display: grid;
  place-content: center;
  width: min-content;
  height: 3.5rem;
  margin-inline: auto;
  color: var(--muted-foreground);
  font-size: 0.7rem;
  line-height: 1.2;
  text-align: center;
}

.now {
  border-left: 2px solid var(--now);

  b {
    position: absolute;
    top: 1.5rem;
    left: -2px;
    padding-inline: 0.25rem;
    background: var(--now);
    color: var(--background);
    font-size: 0.68rem;
    line-height: 1rem;
    white-space: nowrap;
  }

  /* The board may end before there's room for the label. */
  &.on-friday b { right: 0; left: auto }
}

/* Between the days and the hours is a strip for the label of now. */
.ruler { --row-height: 3.5rem; > * { border-top: 0 } }
.zoom { justify-self: start; margin-inline-start: -0.3rem; padding-inline: 0.3rem }

.day {
  display: flex;
  align-items: end;

  b { position: absolute; top: 0.35rem; left: 0.25rem }
  span { flex: 1; min-width: 0; padding-left: 2px; font-size: 0.6rem; color: var(--muted-foreground) }
}

/* The booth */

.booth {
  --row-height: 2.9rem;

  > :is(.row-head, .track) { border-block: 1px solid var(--foreground) }
}

.booking {
  --height: calc(2.1rem / var(--lanes));
  top: calc(0.35rem + var(--lane) * var(--height));
  height: var(--height);
  padding-inline: 0.25rem;
  overflow: hidden;
  border: 1px solid var(--paint);
  background: var(--curing);
  font-size: 0.68rem;
  font-weight: 600;
  line-height: calc(var(--height) - 2px);

  /* With the row to itself, it has room for the customer on a second line. */
  &.alone {
    grid-template-columns: minmax(0, max-content) 1fr;
    align-content: center;
    line-height: 1.25;

    > :first-child { grid-column: 1 / -1 }
    > :nth-child(2) { white-space: nowrap }
    > :nth-child(3) { min-width: max-content }
  }
}

/* A car */

.car { --row-height: 3.7rem }
.car > .row-head:hover { background: var(--secondary) }
.car.chosen > .row-head { background: var(--accent) }
.step, .cure, .trace { inset-block: 1.1rem }
.step, .cure { cursor: grab }
.started { cursor: default }
.step:hover { filter: brightness(1.12) }
.dragging, .dragging * { cursor: grabbing }
.trace { border: 1px dashed var(--muted-foreground) }

.aim {
  z-index: 1;
  pointer-events: none;

  b {
    position: absolute;
    padding-inline: 0.25rem;
    background: var(--foreground);
    color: var(--background);
    font-size: 0.68rem;
    line-height: 1rem;
    white-space: nowrap;
  }
}

.step:focus-visible { outline: 2px solid var(--ring); outline-offset: 1px }

/* This line joins the parts of a step that stops for the night. */
.step::before {
  content: "";
  position: absolute;
  inset: calc(50% - 1px) 0 auto;
  border-top: 2px dotted var(--muted-foreground);
}

/* A name that doesn't fit wraps to a second line, which is out of sight. */
.stretch {
  display: flex;
  flex-wrap: wrap;
  align-items: center;
  justify-content: center;
  overflow: hidden;
  font-size: 0.66rem;
  font-weight: 600;

  &::before { content: ""; width: 0.1px; height: 100% }
}

.cure { outline: 1px solid var(--wet); outline-offset: -1px }

.wait, .promise span {
  position: absolute;
  font-size: 0.64rem;
  line-height: 1;
  white-space: nowrap;
  pointer-events: none;
}

.wait { top: calc(100% + 0.38rem); left: 1px; color: var(--paint) }

.promise {
  border-left: 1.5px solid var(--foreground);

  span { top: 0.15rem; right: 0.25rem }
  &.early span { right: auto; left: 0.25rem }
}

/* It stays beside the row's head, wherever the board is scrolled to. */
.all-past {
  position: sticky;
  left: var(--head-width);
  align-content: center;
  width: fit-content;
  max-width: calc(100cqw - var(--head-width));
  height: 100%;
  margin: 0;
  padding-inline: 0.75rem;
  font-size: 0.78rem;
}

.outline {
  inset-block: 0.92rem;
  outline: 2px solid var(--clash);
  pointer-events: none;

  /* The cure is hidden behind the reassembly here, so a strip of it is drawn on top. */
  &.soft { background: linear-gradient(to top, var(--wet) 0.45rem, transparent 0) }
  .booth & { inset-block: 0.25rem }
}

/* The last line of numbers lies over the track, and any more make the row taller. */
.numbers {
  grid-area: numbers;
  position: relative;
  top: 0.28rem;
  min-height: 1.1rem;
  margin-bottom: -1.1rem;
  pointer-events: none;

  > .run { width: var(--reach); min-width: min-content; max-width: 100% }
  .booth & { top: -0.39rem }
}

/* A run gives way to the number after it, but never gets narrower than its own numbers. */
.run {
  --reach: calc(var(--corner) * var(--unit) + 0.55rem);
  display: flex;
  flex: 0 1 var(--reach);
  gap: 1px;

  > .clash-number { flex: none; margin-left: auto }
}

.legend {
  display: flex;
  flex-wrap: wrap;
  gap: 0.15rem 1.1rem;
  margin: 0.45rem 0 0;
  padding: 0;
  list-style: none;
  font-size: 0.74rem;
  color: var(--muted-foreground);

  li { display: flex; align-items: center; margin: 0 }
  .aside { margin-inline-start: auto }
  .hint { flex-basis: 100% }
  b { color: var(--foreground) }

  @media (pointer: coarse) { .for-mouse { display: none } }
  @media not (pointer: coarse) { .for-touch { display: none } }
}

@media (width < 40rem) {
  .frame { --head-width: 7.2rem }
  .board-row > .row-head { padding-inline: 0.5rem 0.2rem; .ready { font-size: 0.68rem } }
}

/* Paper can't scroll, so it has all the days across its width, less the frame's two edges. */
@media print {
  .week { container-type: inline-size }
  .frame { --head-width: 9.5rem; container-type: normal }
  .heading-rows, .board-rows { --unit: calc((100cqw - 3px - var(--head-width)) / var(--days) / var(--day-width)) }
  .car.chosen > .row-head, .ruler > .row-head { background: none }
  .long .day span:nth-of-type(even) { visibility: hidden }

  /* A table's header is repeated on every sheet, unless it's taller than a quarter of one. So it
     leaves out the booth's row, which grows with its clashes. */
  .frame { position: relative; display: table; table-layout: fixed; width: 100% }
  .heading, .heading-rows { display: contents }
  .sheet-top { position: relative; display: table-header-group; break-inside: avoid }
  .sheet-top .backdrop { background: var(--background) }
  .ruler { position: relative; border-top: var(--rule); border-bottom: 1px solid var(--foreground) }
  .booth { margin-top: -1px }

  /* The cars' backdrop goes behind the whole frame, and so behind the booth's row too. */
  .board { isolation: auto; overflow: visible }
  .board-rows { position: static }
  .board .backdrop { z-index: -1 }

  /* Like a line of text, such a row is never split between sheets. */
  .booth, .car { display: inline-grid; width: 100%; vertical-align: top }
}
