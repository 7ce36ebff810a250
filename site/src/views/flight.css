.ripple { fill: none; stroke: #bfe8dc; stroke-width: 70px; }
.pad { fill: #33683f; stroke: #4f8a52; stroke-width: 0.025px; }
.rib { fill: none; stroke: #4a8350; stroke-width: 0.016px; }
.petal { fill: #f8e9ea; stroke: #dba9b6; stroke-width: 50px; }

.flier {
  --ink: #f7ecd0;
  --fine-ink: #e5e6d0;
  --membrane: #d8f3ee2e;
  --stigma: #c4740f;
  --fine: 75px;
  --bold: 190px;
}
.shell { stroke: #101a1c; stroke-width: 0.2px; }
.marking { fill: #101a1ccc; }
.leg, .stripe { fill: none; stroke-width: 0.55px; stroke-linecap: round; stroke-linejoin: round; }
.leg { stroke: #0b1314; }

@media (prefers-reduced-motion: no-preference) {
  .hover { animation: hover 3.4s ease-in-out infinite alternate; }
  .beat { animation: beat 900ms ease-in-out infinite alternate; }
  .offbeat { animation-delay: -500ms; }
}
@keyframes hover { to { transform: translate(700px, 350px); } }
@keyframes beat { to { transform: rotate(2deg) scale(0.96, 0.92); } }
