@import "stet/look";

@palette { color: #2f6b57; gray: warm }

:root {
  --font-size: 14px;
  --radius: 6px;
  --font-heading: "Iowan Old Style", Georgia, "Liberation Serif", serif;
  --font-typed: "Courier Prime", "Courier New", "Liberation Mono", monospace;
  --baize: #2c3f39;
  --table: light-dark(#f1ede3, #1b1a17);
  --manila: light-dark(#f3e2b3, #3d3521);
  --folder-edge: light-dark(#b9a777, #75683f);
  --alarm: light-dark(#b3261e, #f2958e);
}

.app { display: flex; flex-direction: column; height: 100dvh; }
.app > main { flex: 1; min-height: 0; }
.screen { height: 100%; margin: 0; padding: 0; overflow-y: auto; background: var(--table); }

/* Each kind of mark has one color, on the scan and wherever else it's named. */
.kind-heading { --kind: #3d4f63; }
.kind-reference { --kind: #c2410c; }
.kind-date { --kind: #15803d; }
.kind-counter { --kind: #1d63d1; }
.kind-seal { --kind: #8a3fc0; }
.kind-mention { --kind: #c0266f; }

.run { height: 100%; overflow-y: auto; background: var(--table); }
.inspector { height: 100%; overflow-y: auto; background: var(--card); }
.panel {
  display: grid;
  grid-template-columns: minmax(0, 1fr);
  gap: 8px;
  padding: 12px 14px;
  border-bottom: 1px solid var(--border);
}
.panel > :not(dialog) { margin: 0; }
.panel .row { --gap: 6px; }
.panel > h2 {
  color: var(--muted-foreground);
  font: 700 11px var(--font-sans);
  letter-spacing: 0.07em;
  text-transform: uppercase;
}
.long-menu { max-width: min(40rem, 100vw - 16px); max-height: 60vh; overflow-y: auto; }

/* A file's name, or a recognized line, may be long and have no spaces. */
.long-menu [role^="menuitem"] { white-space: normal; overflow-wrap: anywhere; }
.panel, .findings, hgroup, dialog, .toast { overflow-wrap: anywhere; }

.screen-heading {
  display: flex;
  flex-wrap: wrap;
  align-items: center;
  gap: 8px;
  padding: 18px 24px;
}
.screen-heading hgroup { flex: 1 1 320px; }
.screen-heading :is(h2, p) { margin: 0; }
.screen-heading button:not(.primary) { border: 1px solid var(--border); background: var(--card); }

.stacked { display: grid; grid-template: 76dvh auto / minmax(0, 1fr); }

@media (max-width: 900px) {
  .screen-heading { padding: 14px 12px; }
}

@media print {
  .app, .screen { display: block; height: auto; overflow: visible; background: none; }
  .app > header, .screen-heading { display: none; }
}
