@import "stet/look";
@import "./board.css";

@palette { color: #24507f; gray: warm; buttons: ink }

/* An inspection sheet: black rules on white, blue for paint, and red only for a clash. */
:root {
  --radius: 2px;
  --font-size: 14px;
  --rule: 1.5px solid var(--foreground);
  --hairline: 1px solid var(--border);
  --clash: light-dark(#c01d16, #ff8578);
  --closed: light-dark(#dedcd6, #08080a);
  --now: light-dark(#6a3d9a, #c6a5f2);
  --paint: light-dark(#1f4877, #8db9ee);
  --wet: light-dark(#9dbbdd, #44688f);
  --curing: light-dark(#e1ebf7, #223347);
  font-variant-numeric: tabular-nums;
}

.page {
  display: grid;
  grid-template-columns: minmax(0, 1fr);
  gap: 1rem;
  max-width: 104rem;
  margin-inline: auto;
  padding: 1rem clamp(0.75rem, 2vw, 2rem) 3rem;
}

.masthead {
  display: flex;
  flex-wrap: wrap;
  align-items: center;
  justify-content: space-between;
  gap: 0.75rem 2rem;
}

h1 { font-size: 1.5rem; font-weight: 700; letter-spacing: -0.01em }

.panel h2, .caption {
  font-size: 0.75rem;
  font-weight: 700;
  letter-spacing: 0.07em;
  text-transform: uppercase;
}

.panels {
  display: grid;
  grid-template-columns: minmax(0, 1fr);
  gap: 1.5rem 2.5rem;
  align-items: start;

  @media (width >= 72rem) { grid-template-columns: minmax(0, 1fr) 38rem }
}

.panel > header {
  display: flex;
  align-items: center;
  gap: 0.25rem;
  min-height: 2.3rem;
  border-bottom: var(--rule);

  h2 { margin: 0 auto 0 0 }
}

#calls thead th:nth-child(2) { width: 20% }
#calls thead th:nth-child(5) { width: 8.5rem }
#calls thead th:last-child { width: 26% }

.wrong { color: var(--clash); font-weight: 700 }
.not-firm { color: light-dark(#7d5200, #e3b45c); font-style: italic; font-weight: 600; white-space: nowrap }

.clash-number {
  min-width: 1.1rem;
  padding-inline: 0.2rem;
  border-radius: 1rem;
  background: var(--clash);
  color: var(--background);
  font-size: 0.7rem;
  line-height: 1.1rem;
  text-align: center;
}

/* The fill of each step, wherever it's drawn. */
.fill-repair { background: light-dark(#5d6167, #a5a9b0); color: light-dark(#fff, #111) }
.fill-primer { background: light-dark(#dcc68e, #bfa765); color: #241d08 }
.fill-paint { background: var(--paint); color: light-dark(#fff, #0b1725) }
.fill-wet { background: repeating-linear-gradient(135deg, var(--wet) 0 3px, var(--curing) 3px 5px) }
.fill-cure { background: var(--curing) }
.fill-reassembly { background: light-dark(#3f6d5c, #86b9a4); color: light-dark(#fff, #0c1a14) }
.fill-closed { background: var(--closed) }

/* The dots tell it from the closed hours on paper that has no color. */
.fill-past {
  background: radial-gradient(color-mix(in srgb, var(--now) 20%, transparent) 0.6px, transparent 1px) 0 0 / 6px 6px
    color-mix(in srgb, var(--now) 8%, transparent);
}

.swatch {
  display: inline-block;
  flex: none;
  width: 1rem;
  height: 0.7rem;
  margin-inline-end: 0.35rem;
  box-shadow: inset 0 0 0 1px #8885;
}

@page { size: landscape }

@media print {
  .page { padding: 0; print-color-adjust: exact }
  .panels { display: block }
  .panel { break-inside: avoid }
  .screen-only { display: none !important }
}
