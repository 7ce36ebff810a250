.revival { width: min(46rem, 94vw); max-width: none; }
svg { display: block; width: 100%; border-radius: 8px; background: var(--pond-water); }
h2 { margin: 0.9rem 0 0; color: var(--paper); font-size: 2rem; font-style: italic; }
p { margin: 0.3rem 0 0; font: 1.1rem/1.45 var(--font-heading); }
