.drawing { fill: none; stroke: var(--ink); stroke-width: 1.2; }
.heavy { stroke-width: 3.5; }
.dashed { stroke-dasharray: 8 5; }
.water { fill: #7fa6b855; }
.pen { stroke: #b5322c; stroke-width: 3; stroke-linecap: round; }
text { fill: var(--ink); stroke: none; font: 12px Arial, sans-serif; letter-spacing: 1px; }
