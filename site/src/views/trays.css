.tray { display: grid; grid-template-columns: repeat(2, minmax(0, 1fr)); gap: 0.55rem; margin: 0; padding: 0; list-style: none; }
.trays :global([role="tabpanel"]) { margin: 0; padding: 0.6rem 0 0; }
.trays :global([role="tab"]) { font: 1.1rem var(--font-heading); }
