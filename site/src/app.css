.masthead { display: flex; flex-wrap: wrap; align-items: baseline; gap: 0.2rem 1.2rem; margin-bottom: 0.7rem; }
h1 { margin: 0; color: var(--paper); font-size: 1.75rem; }

main { display: grid; grid-template-columns: minmax(0, 1fr) clamp(25rem, 32vw, 31rem); gap: 1.25rem; align-items: start; }
.study, .pondside { display: grid; grid-template-columns: minmax(0, 1fr); gap: 0.8rem; }
