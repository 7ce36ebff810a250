p { margin: 0; }
small { color: #a9c2bd; font-size: 0.72rem; }

/* This keeps its height, so that choosing a parent moves nothing. */
.twin { display: grid; align-content: center; min-height: 1.9rem; line-height: 1.2; }
.twin p { font-size: 0.82rem; }
.twin b { color: var(--amber); }

.opener[aria-expanded="true"] { box-shadow: inset 0 0 0 1px var(--amber); color: var(--amber); }

.forecast {
  container-type: inline-size;
  padding: 0.4rem 0.7rem;
  border: 1px solid #2b4c48;
  border-radius: 12px;
  outline: none;
  background: #112224;
}
header { display: flex; flex-wrap: wrap; justify-content: space-between; align-items: baseline; }
h2 { margin: 0; color: var(--paper); font-size: 1.1rem; }

/* Each row is a grid, so that it can go on to a second line where there's less room. */
.forecast :global(:is(table, thead, tbody)) { display: block; }
.forecast :global(tr) {
  display: grid;
  grid-template-columns: 3rem repeat(2, 4.25rem) repeat(3, 3.1rem) minmax(0, 1fr);
  align-items: center;
  column-gap: 0.5rem;
}
.forecast :global(tbody tr) { min-height: 1.8rem; border-top: 1px solid #223a39; }
.forecast :global(:is(th, td)) {
  height: auto;
  padding: 0;
  border: 0;
  overflow: visible;
  background: none;
  box-shadow: none;
  font-size: 0.8rem;
  line-height: 1.1;
  white-space: normal;
}
.forecast :global(th) { padding-block: 0.15rem; font-size: 0.72rem; }
.forecast :global(.beads) { display: block; border-radius: 4px; background: #0005; }

.tally { display: flex; align-items: center; gap: 1px; font-variant-numeric: tabular-nums; }
.tally i { flex: 0 1 0.55rem; aspect-ratio: 1; background: currentColor; }
.tally i:first-of-type { margin-inline-start: 0.2rem; }
.tally-under, .tally-over { color: #b4c1c4; }
.tally-under i { clip-path: polygon(0 10%, 100% 10%, 50% 100%); }
.tally-over i { clip-path: polygon(0 90%, 100% 90%, 50% 0); }
.tally-match { color: var(--close); font-weight: 700; }
.tally-match i { border-radius: 50%; }
.tally.nobody { color: #7d918f; font-weight: 400; }

.reason { color: #c5d6d2; }
.reason b { color: var(--far); }
.link { min-height: 0; font: inherit; }
.carrier { white-space: nowrap; }
.carrier em { padding: 0 0.25rem; border-radius: 3px; background: #a82c14; color: var(--paper); font-style: normal; }

@container (max-width: 46rem) {
  .forecast :global(tr) {
    grid-template-columns: 3rem repeat(2, minmax(0, 4.25rem)) repeat(3, minmax(2.2rem, 1fr));
    column-gap: 0.35rem;
  }
  .forecast :global(tbody tr) { padding-block: 0.2rem; }
  .forecast :global(th:last-child) { position: absolute; clip-path: inset(50%); }
  .forecast :global(td:last-child) { grid-column: 1 / -1; }
  .reason { line-height: 1.5rem; }
}

@media (width > 58rem) {
  .forecast:not(.open) { display: none; }
}

/* The nursery is just above, and has already asked for a missing parent. */
@media (max-width: 58rem) {
  .opener, .forecast:not(:has(header)) { display: none; }
}

@media (forced-colors: active) {
  .tally i { background: CanvasText; }
  .forecast :global(.beads) { background: var(--bench); }
}
