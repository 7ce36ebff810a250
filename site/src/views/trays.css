.tray {
  display: grid;
  grid-template-columns: repeat(2, minmax(0, 1fr));
  gap: 0.55rem;
  margin: 0 -3px;
  padding: 3px;
  list-style: none;
}
.trays :global([role="tabpanel"]) { margin: 0; padding: 0; }
.trays :global([role="tab"]) { font: 1.1rem var(--font-heading); }
.caption { margin: 0.35rem 0 0.25rem; color: var(--muted-foreground); font-size: 0.78rem; }

/* Four rows fit, and a fifth peeps out, so that the nursery stays in sight. */
.trays { container-type: inline-size; }
.tray { max-height: calc(67cqw + 13rem); overflow-y: auto; }

.tray-drawer {
  padding: 0.7rem;
  border: 5px solid #5b3a20;
  border-radius: 6px;
  background: repeating-linear-gradient(1deg, #382313 0 9px, #40291a 11px 13px, #35200f 17px 26px);
  box-shadow: inset 0 6px 16px #000a;
}
