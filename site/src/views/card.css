.slide {
  position: relative;
  border: 1px solid var(--seam);
  border-radius: 8px;
  background: var(--bench);
  scroll-margin: 3px;
}
.slide.on-table {
  border-color: var(--amber);
  box-shadow: 0 0 0 1px var(--amber), 0 0 22px #e8bb6638;
}

.mount {
  display: block;
  width: 100%;
  padding: 0;
  border-radius: 7px 7px 0 0;
  background: #e4dbc4;
  cursor: pointer;
  transition: background 150ms;
}
.mount:hover, .on-table .mount { background: #fff8e4; }
svg {
  display: block;
  width: 100%;
  height: auto;
  --ink: #57290a;
  --fine-ink: #7d4c1d;
  --stigma: #bf6414;
  --membrane: #f0b85a55;
  --fine: 95px;
  --bold: 200px;
}
.outline { fill: none; stroke: #3b7fb3; stroke-width: 300px; }

/* The rows have fixed heights, so that no card moves when its figure appears. */
.label {
  display: grid;
  grid-template: var(--button-height) 0.95rem / auto minmax(0, 1fr) auto;
  align-items: center;
  gap: 0 0.4rem;
  padding: 2px 0.25rem 0 0.55rem;
  line-height: 1.15;
  white-space: nowrap;
}
.label :global(.dots) { grid-row: span 2; }
.name { font-family: var(--font-heading); font-size: 1rem; }
/* A winner's name is longer, and two lines of this fit beside the button. */
.name.old { overflow: visible; font-size: 0.8rem; line-height: 0.75rem; white-space: normal; }
.score, .in-reach { grid-area: 2 / 2 / 3 / 4; font-variant-numeric: tabular-nums; }
.score { justify-self: start; color: var(--amber); font-size: 0.78rem; }
.in-reach { justify-self: end; color: #c5d6d2; font-size: 0.7rem; }
.parent { height: 100%; min-height: 0; padding: 0 0.5rem; text-transform: capitalize; }
.parent[aria-pressed="true"] {
  border-color: var(--amber);
  background: var(--amber);
  color: #241a05;
}

.ticket {
  position: absolute;
  right: 0.25rem;
  bottom: calc(var(--button-height) + 1.3rem);
  padding: 0 0.35rem;
  border-radius: 3px;
  background: #57290a;
  color: var(--paper);
  font-size: 0.68rem;
  pointer-events: none;
}
.leaving { background: #a82c14; font-size: 0.78rem; }
.pin {
  position: absolute;
  left: 0;
  bottom: calc(var(--button-height) + 1.05rem);
  display: grid;
  place-items: center;
  width: 1.7rem;
  height: 1.7rem;
  min-height: 0;
  padding: 0;
  color: #6f6247;
  cursor: pointer;
}
.pin:hover, .pin[aria-pressed="true"] { color: #b1331a; }
.pin[aria-pressed="true"] :global(svg) { fill: currentColor; }

@media (prefers-reduced-motion: no-preference) {
  :global(.tray-brood) svg { animation: unfurl 900ms ease-out backwards; transform-origin: 3% 20%; }
}
@keyframes unfurl { from { opacity: 0; transform: scale(0.35, 0.1) rotate(18deg); } }

@media (max-width: 34rem) {
  .label :global(.dots) { grid-row: 1; }
  .score { grid-column-start: 1; }
  .label { column-gap: 0.3rem; padding-inline-start: 0.35rem; }
  .name { overflow: hidden; font-size: 0.88rem; text-overflow: ellipsis; }
  .parent { padding-inline: 0.3rem; font-size: 0.75rem; }
}

/* Here a winner's name can take three lines. */
@media (max-width: 24rem) {
  .slide:has(.old) { --button-height: 2.25rem; }
  .name.old { font-size: 0.75rem; }
}

/* A wing keeps its inks in a forced theme, so it keeps its backing. The buttons take the theme's. */
@media (forced-colors: active) {
  svg { border-radius: inherit; background: var(--paper); }
  .slide.on-table { outline: 3px solid Highlight; outline-offset: -1px; }
  .pin { background: ButtonFace; }
  .pin[aria-pressed="true"], .parent[aria-pressed="true"] {
    border-color: Highlight;
    background: Highlight;
    color: HighlightText;
  }
}
