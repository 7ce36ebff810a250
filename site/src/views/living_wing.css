path { stroke-linejoin: round; stroke-linecap: round; }
.cell { fill-opacity: var(--sheen, 0.3); stroke: #74400f; stroke-width: 48px; }
.stigma { fill: #c06a1c; fill-opacity: 0.9; stroke: #3d1a04; }
.veins { fill: none; stroke: #57290a; stroke-width: 140px; }

@media (prefers-reduced-motion: no-preference) {
  .cell { animation: grow 200ms backwards; }
}
@keyframes grow { from { fill-opacity: 0; stroke-opacity: 0; } }

@media (forced-colors: active) {
  .cell:not(.stigma) { stroke: var(--living-ink); stroke-width: 70px; }
  .veins { stroke: var(--living-ink); stroke-width: 170px; }
}
