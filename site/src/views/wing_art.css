path { stroke-linejoin: round; stroke-linecap: round; }
.cells {
  fill: var(--membrane, none);
  stroke: var(--fine-ink, var(--ink));
  stroke-width: var(--fine, 50px);
}
.stigma { fill: var(--stigma); }
.veins { fill: none; stroke: var(--ink); stroke-width: var(--bold, 130px); }
