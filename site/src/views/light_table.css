.light-table {
  padding: 0.6rem 0.6rem 0.5rem;
  border: 1px solid var(--seam);
  border-radius: 14px;
  background: linear-gradient(#232c30, var(--bench));
}

.glass {
  container-type: inline-size;
  overflow: hidden;
  border-radius: 8px;
  background: radial-gradient(ellipse at 50% 45%, #fffdf4 35%, #f5ead0 80%, #e6d5ae);
  box-shadow: 0 0 60px #ffe9b030;
}
.glass.lens-slate {
  background: radial-gradient(ellipse at 40% 30%, #33302a, #0d0f10 85%);
  box-shadow: none;
}
.glass.lens-alive { background: var(--pond-water); box-shadow: none; }
.picture { position: relative; width: 100cqw; }
svg { display: block; width: 100%; }

.tracing {
  --ink: #2b6c9e;
  --fine-ink: #7fabc9;
  --stigma: #2b6c9e;
  --membrane: #6fa6cc26;
  --fine: 40px;
  --bold: 150px;
}
.lens-regions .tracing { --fine-ink: none; --stigma: none; }
.lens-wing { --sheen: 0.8; }

.ruler path { stroke: #9c8c68; stroke-width: 45px; }
.ruler text { fill: #76683f; font-size: 680px; text-anchor: middle; }

.rail {
  display: flex;
  flex-wrap: wrap;
  align-items: center;
  gap: 0.35rem 1.1rem;
  padding: 0.5rem 0 0 0.3rem;
}
.rail .segmented { margin-inline-start: auto; }

/* A key has room for its swatch in every view, or the buttons could wrap in some and not others. */
.key { margin: 0; padding-inline-start: 1.55rem; font-variant-numeric: tabular-nums; }
.swatch {
  display: inline-block;
  width: 1.1rem;
  margin-inline: -1.55rem 0.45rem;
  border-top: 3px solid;
  vertical-align: middle;
}
.fossil-key .swatch { color: #6aa9d8; }
.living-key .swatch { color: #d0803a; }

@media (max-width: 34rem) {
  .light-table { padding: 0.35rem; }
  .rail { justify-content: center; padding-inline: 0; font-size: 0.8rem; }
  .rail .segmented { width: 100%; }
  .segmented button { flex: 1; padding-inline: 0; }
}

/* A forced theme doesn't change a drawing's inks, so the glass stays lit under them. What's on the
   glass follows the theme. The two meshes are stronger, and the key has their very inks. */
@media (forced-colors: active) {
  .light-table { --fossil-ink: #1565d8; --living-ink: #b8430a; }
  .glass { forced-color-adjust: none; box-shadow: none; }
  .glass > :global(*) { forced-color-adjust: auto; }
  .tracing { --ink: var(--fossil-ink); --fine-ink: var(--fossil-ink); --membrane: none; --fine: 70px; }
  .lens-overlay { --sheen: 0; }
  .swatch { forced-color-adjust: none; box-shadow: 0 0 0 3px var(--paper); }
  .fossil-key .swatch { color: var(--fossil-ink); }
  .living-key .swatch { color: var(--living-ink); }
}
