main {
  display: grid;
  grid-template-columns: minmax(0, 1fr) clamp(25rem, 32vw, 31rem);
  gap: 1.25rem;
  align-items: start;
}
.study, .pondside { display: grid; grid-template-columns: minmax(0, 1fr); gap: 0.8rem; }

/* In one column, the light table stays in sight while the wings scroll under it. */
@media (max-width: 58rem) {
  main {
    display: flex;
    flex-direction: column;
    align-items: stretch;
    gap: 0.8rem;
    max-width: 44rem;
    margin: 0 auto;
  }
  .study { display: contents; }
  .study :global(.report) { order: 1; }
  .study :global(.report:has(.story)) { order: 0; }
}
@media (max-width: 58rem) and (min-height: 40rem) {
  .study :global(.light-table) { position: sticky; top: 0; z-index: 2; }
}
