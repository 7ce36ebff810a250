path { stroke-linejoin: round; stroke-linecap: round; }
.cell { fill-opacity: var(--sheen, 0.3); stroke: #74400f; stroke-width: 48px; }
.stigma { fill: #6b2c0c; opacity: 0.9; }
.veins { fill: none; stroke: #57290a; stroke-width: 140px; }

@media (prefers-reduced-motion: no-preference) {
  .cell { animation: grow 200ms backwards; }
}
@keyframes grow { from { fill-opacity: 0; stroke-opacity: 0; } }
