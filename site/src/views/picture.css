/* Paper and ink keep their colors in dark mode, as a real scan would. */
.picture { display: block; width: 100%; height: auto; user-select: none; }
.bed { fill: #2b2a27; }

.white, .plain { --paper: #f8f5ec; --ink: #26231f; }
.buff { --paper: #efe2c2; --ink: #2e271c; }
.carbon { --paper: #f3e7e4; --ink: #413a73; }
.lined { --paper: #f1f4f1; --ink: #26231f; }

.paper { fill: var(--paper); }
.feint { stroke: #a9c3d6; stroke-width: 0.7; }
.ruling { stroke: var(--ink); stroke-width: 0.7; opacity: 0.7; }
.strokes { stroke: var(--ink); stroke-dasharray: 31 7 17 7 45 7 23 7; opacity: 0.4; }
.crease { fill: none; stroke: #000; stroke-width: 1.5; opacity: 0.06; }
.tea {
  fill: none;
  stroke: #9a6b2a;
  stroke-width: 5;
  stroke-dasharray: 210 24 60 33;
  opacity: 0.14;
}
.dust { fill: #2b2a27; opacity: 0.35; }
.blot { fill: #33305e; opacity: 0.42; }

text { fill: var(--ink); }
.typed, .typed_title, .title, .cell { font-family: var(--font-typed); stroke: var(--ink); stroke-width: 0.25; }
.plain text { stroke: none; font-variant-ligatures: none; text-rendering: geometricPrecision; }
.title { font-weight: 700; }
.letterhead, .small_print { font-family: var(--font-heading); }
.letterhead { font-weight: 700; }
.hand {
  fill: #26418f;
  font-family: "Bradley Hand", "Segoe Print", "Liberation Serif", cursive;
  font-style: italic;
}

.stamp { fill: none; stroke: var(--ink); opacity: 0.72; }
.stamp.round { --ink: #5b3fa3; }
.stamp.oblong { --ink: #b5322c; }
.stamp text { stroke: none; font-family: Arial, sans-serif; font-weight: 700; text-anchor: middle; }
