.cracks { fill: none; stroke: #1a2126; stroke-width: 60px; }
.groove { --ink: #10161a; --stigma: none; --fine: 70px; --bold: 190px; }
.fossil { --ink: #e9dfc4; --fine-ink: #cbc6b2; --stigma: #7d6c42; --membrane: #d9c99a1c; }
