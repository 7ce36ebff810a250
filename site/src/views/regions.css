.patch { fill-opacity: 0.62; stroke: #3a241055; stroke-width: 45px; }
.verge, .borders { fill: none; stroke-linejoin: round; stroke-linecap: round; }
.verge { stroke: #fffdf4; stroke-width: 480px; }
.borders { stroke: #3a2410; stroke-width: 200px; }
.pointer { stroke: #161c1f; stroke-width: 120px; stroke-dasharray: 320px 180px; }
.dot { fill: #161c1f; }

.tag {
  position: absolute;
  translate: -50% -50%;
  display: flex;
  flex-direction: column;
  align-items: center;
  gap: 0.05em 0.35em;
  padding: 0.12em 0.35em;
  border-radius: 0.35em;
  background: #161c1f;
  color: var(--paper);
  font-size: max(11px, 1.4cqw);
  line-height: 1;
  white-space: nowrap;
}
.tag.above { flex-direction: row; }
.figure { font-weight: 700; }

@container (max-width: 500px) {
  .rest { display: none; }
}

.regions {
  display: grid;
  grid-template-columns: repeat(6, minmax(0, 1fr));
  gap: 0.5rem;
  margin: 0;
  padding: 0;
  list-style: none;
}
li { padding: 0.45rem 0.6rem; border-radius: 8px; background: var(--bench); }
h3 { margin: 0; font-size: 1rem; }
p {
  display: flex;
  justify-content: space-between;
  align-items: baseline;
  margin: 0;
  color: var(--muted-foreground);
  font-size: 0.75rem;
  font-variant-numeric: tabular-nums;
  white-space: nowrap;
}
.total { color: var(--foreground); font-size: 0.9rem; }
svg {
  display: block;
  width: 100%;
  height: 4px;
  margin: 0.15rem 0 0.3rem;
  border-radius: 2px;
  background: var(--seam);
}

@media (max-width: 74rem) {
  .regions { grid-template-columns: repeat(3, minmax(0, 1fr)); }
}
