.canvas { touch-action: none; }
.canvas.drawing { cursor: crosshair; }

.frame { fill: var(--kind); fill-opacity: 0.1; stroke: var(--kind); stroke-width: calc(1.5px * var(--shrinkage)); }
.tag rect { fill: var(--kind); }
.tag text { fill: #fff; font: 700 9.5px var(--font-sans); }
.selected .frame { fill-opacity: 0.2; stroke-width: calc(3px * var(--shrinkage)); }
.unused .frame, .preview .frame { fill-opacity: 0.04; stroke-dasharray: 5 3; }
.preview { opacity: 0.7; }
.band { fill: #2f6b5718; stroke: #2f6b57; stroke-dasharray: 3 3; }
