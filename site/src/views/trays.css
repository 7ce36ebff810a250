.tray {
  --button-height: 1.5rem;
  display: grid;
  grid-template-columns: repeat(2, minmax(0, 1fr));
  align-content: start;
  gap: 0.35rem 0.55rem;
  margin: 0 -3px;
  padding: 3px;
  list-style: none;
}
.trays :global([role="tabpanel"]) { margin: 0; padding: 0; }
.trays :global([role="tab"]) { font: 1.1rem var(--font-heading); }
.caption { margin: 0.25rem 0 0.1rem; color: var(--muted-foreground); font-size: 0.78rem; line-height: 1.25; }

/* Four rows fit, and a fifth peeps out, unless the nursery needs the room to stay in sight. */
.trays { container-type: inline-size; }
.trays, .trays :global([role="tabpanel"]) { display: flex; flex-direction: column; min-height: 0; }
.trays :global([role="tablist"]) { flex: none; }
.tray { max-height: calc(67cqw + 4 * var(--button-height) + 7rem); overflow-y: auto; }

@media (pointer: coarse) {
  .tray { --button-height: 2.25rem; }
}

.tray-drawer {
  padding: 0.7rem;
  border: 5px solid #5b3a20;
  border-radius: 6px;
  background: repeating-linear-gradient(1deg, #382313 0 9px, #40291a 11px 13px, #35200f 17px 26px);
  box-shadow: inset 0 6px 16px #000a;
}
