.patch { fill-opacity: 0.62; stroke: #3a241055; stroke-width: 45px; }
.borders { fill: none; stroke: #3a2410; stroke-width: 120px; stroke-linejoin: round; }
.tag rect { fill: #161c1fdd; }
.tag text { fill: var(--paper); font-size: 780px; text-anchor: middle; }
.tag .figure { font-size: 900px; font-weight: 700; }

.regions {
  display: grid;
  grid-template-columns: repeat(6, minmax(0, 1fr));
  gap: 0.5rem;
  margin: 0;
  padding: 0;
  list-style: none;
}
li { padding: 0.45rem 0.6rem; border-radius: 8px; background: var(--bench); }
h3 { margin: 0; font-size: 1rem; }
p {
  display: flex;
  justify-content: space-between;
  align-items: baseline;
  margin: 0;
  color: var(--muted-foreground);
  font-size: 0.75rem;
  font-variant-numeric: tabular-nums;
  white-space: nowrap;
}
.total { color: var(--foreground); font-size: 0.9rem; }
svg {
  display: block;
  width: 100%;
  height: 4px;
  margin: 0.15rem 0 0.3rem;
  border-radius: 2px;
  background: var(--seam);
}

@media (max-width: 74rem) {
  .regions { grid-template-columns: repeat(3, minmax(0, 1fr)); }
}
