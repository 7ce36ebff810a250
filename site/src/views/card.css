.slide {
  position: relative;
  border: 1px solid var(--seam);
  border-radius: 8px;
  background: var(--bench);
}
.slide.on-table {
  border-color: var(--amber);
  box-shadow: 0 0 0 1px var(--amber), 0 0 22px #e8bb6638;
}

.mount {
  display: block;
  width: 100%;
  padding: 0;
  border-radius: 7px 7px 0 0;
  background: #e4dbc4;
  cursor: pointer;
  transition: background 150ms;
}
.mount:hover, .on-table .mount { background: #fff8e4; }
svg {
  display: block;
  width: 100%;
  height: auto;
  --ink: #57290a;
  --fine-ink: #7d4c1d;
  --stigma: #bf6414;
  --membrane: #f0b85a55;
  --fine: 95px;
  --bold: 200px;
}
.outline { fill: none; stroke: #3b7fb3; stroke-width: 300px; }

.label {
  display: flex;
  align-items: center;
  gap: 0.4rem;
  min-height: 2rem;
  padding: 0.15rem 0.25rem 0.15rem 0.55rem;
}
.name { font-family: var(--font-heading); font-size: 1rem; white-space: nowrap; }
.score { color: var(--amber); font-size: 0.78rem; font-variant-numeric: tabular-nums; }
.words { display: grid; flex: 1; min-width: 0; line-height: 1.15; }
.parent { padding-inline: 0.5rem; text-transform: capitalize; }
.parent[aria-pressed="true"] {
  border-color: var(--amber);
  background: var(--amber);
  color: #241a05;
}

.ticket {
  position: absolute;
  right: 0.25rem;
  bottom: 2.6rem;
  padding: 0 0.35rem;
  border-radius: 3px;
  background: #57290a;
  color: var(--paper);
  font-size: 0.68rem;
  pointer-events: none;
}
.leaving { background: #a82c14; font-size: 0.78rem; }
.pin {
  position: absolute;
  left: 0;
  bottom: 2.35rem;
  display: grid;
  place-items: center;
  width: 1.7rem;
  height: 1.7rem;
  min-height: 0;
  padding: 0;
  color: #6f6247;
  cursor: pointer;
}
.pin:hover, .pin[aria-pressed="true"] { color: #b1331a; }
.pin[aria-pressed="true"] :global(svg) { fill: currentColor; }

@media (prefers-reduced-motion: no-preference) {
  :global(.tray-brood) svg { animation: unfurl 900ms ease-out backwards; transform-origin: 3% 20%; }
}
@keyframes unfurl { from { opacity: 0; transform: scale(0.35, 0.1) rotate(18deg); } }

@media (max-width: 34rem) {
  .label { gap: 0.3rem; padding-inline-start: 0.35rem; }
  .name { overflow: hidden; font-size: 0.88rem; text-overflow: ellipsis; }
  .parent { padding-inline: 0.3rem; font-size: 0.75rem; }
}
