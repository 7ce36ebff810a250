.report { display: grid; grid-template-columns: minmax(0, 1fr); gap: 0.6rem; }
header { display: flex; align-items: baseline; gap: 0 0.9rem; }
h2 { margin: 0; color: var(--paper); font-size: 1.6rem; }
header h2, .overall { white-space: nowrap; }
p { margin: 0; }
.history { flex: 1; color: var(--muted-foreground); }
.overall { margin-inline-start: auto; color: var(--muted-foreground); }
.overall b { color: var(--amber); font: 400 1.7rem/1 var(--font-heading); }

.story { padding: 0.6rem 0.6rem 0; }
.story h2 { font-size: 1.9rem; font-style: italic; }
.lead { max-width: 44rem; margin: 0.5rem 0 1.3rem; font: 1.15rem/1.5 var(--font-heading); }
ol {
  display: grid;
  grid-template-columns: repeat(auto-fit, minmax(12rem, 1fr));
  gap: 1rem 1.6rem;
  margin: 0;
  padding: 0;
  list-style: none;
}
li {
  padding-top: 0.6rem;
  border-top: 1px solid var(--seam);
  color: var(--muted-foreground);
  counter-increment: step;
}
h3 { margin: 0 0 0.2rem; color: var(--amber); font-size: 1.2rem; }
h3::before { content: counter(step) ". "; }
.tip { margin-top: 0.9rem; color: var(--muted-foreground); }

@media (max-width: 74rem) {
  header { flex-wrap: wrap; }
  .history { flex-basis: 100%; order: 1; }
}
