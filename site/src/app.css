main {
  display: grid;
  grid-template:
    "table    pondside" auto
    "forecast pondside" auto
    "report   pondside" 1fr / minmax(0, 1fr) clamp(25rem, 32vw, 31rem);
  column-gap: 1.25rem;
  align-items: start;
}
main :global(.light-table) { grid-area: table; }
main :global(.forecast) { grid-area: forecast; }
main :global(.report) { grid-area: report; }
.pondside {
  grid-area: pondside;
  display: grid;
  grid-template: minmax(0, 1fr) auto / minmax(0, 1fr);
  gap: 0.55rem;
}

@media (width > 58rem) {
  main :global(.forecast), main :global(.report) { margin-top: 0.8rem; }
}

/* In two columns, the tray gives way so that the nursery is always in sight, and so does the light
   table for the forecast. The masthead is 3.45rem high, and the picture 2.56 times as wide as high. */
@media (width > 58rem) and (min-height: 34rem) {
  .pondside { position: sticky; top: 3.45rem; max-height: calc(100dvh - 3.95rem); }
  main:has(:global(.forecast.open)) :global(.glass) {
    max-width: max(22rem, (100dvh - 28.4rem) * 2.56);
    margin-inline: auto;
  }
}

/* In one column, the light table stays in sight while the wings scroll under it. */
@media (max-width: 58rem) {
  main {
    display: flex;
    flex-direction: column;
    align-items: stretch;
    gap: 0.8rem;
    max-width: 44rem;
    margin: 0 auto;
  }
  /* The report drops below the cards when the story goes, and the page mustn't scroll after it. */
  main :global(.report) { order: 1; overflow-anchor: none; }
  main :global(.report:has(.story)) { order: 0; }
}
@media (max-width: 58rem) and (min-height: 40rem) {
  main :global(.light-table) { position: sticky; top: 0; z-index: 2; }
}
