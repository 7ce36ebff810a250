.traits {
  display: grid;
  grid-template-columns: repeat(auto-fit, minmax(15.5rem, 1fr));
  gap: 0.5rem;
}
.group { padding: 0.45rem 0.6rem; border-radius: 8px; background: var(--bench); }
h3 { margin: 0 0 0.1rem; font-size: 1rem; }
.trait {
  display: grid;
  grid-template-columns: 3.3rem 4.25rem 1fr;
  align-items: center;
  gap: 0.3rem;
  min-height: 1.6rem;
  font-size: 0.82rem;
}
.trait-name {
  text-transform: capitalize;
  text-decoration: underline dotted #5d6b70;
  text-underline-offset: 3px;
  cursor: help;
}
small { color: var(--muted-foreground); font-size: 0.72rem; text-align: center; }
.remark { text-align: end; }
.legend { margin: 0; color: var(--muted-foreground); font-size: 0.75rem; }

.beads path { stroke: #55636a; }
.beads rect { fill: #3574a5; }
.beads circle { fill: #f3c873; stroke: var(--night); stroke-width: 0.8; }

.off-0 { color: var(--close); }
.off-1 { color: var(--amber); }
.off-2 { color: var(--far); }

.dots { display: grid; flex: none; grid: repeat(3, 5px) / auto-flow 5px; gap: 2px; }
.dots i { border-radius: 50%; background: currentColor; }
.dots .off-1 { color: #94793f; }
.dots .off-2 { color: #39444a; }

/* With only the theme's one ink, a dot is full, half full or empty. */
@media (forced-colors: active) {
  .dots i[class] { forced-color-adjust: none; border: 1px solid; color: CanvasText; }
  .dots .off-1 { background: linear-gradient(transparent 50%, CanvasText 0); }
  .dots .off-2 { background: none; }
}
