@import "stet/look";

@palette { color: #2f6b57; gray: warm }

:root {
  --font-size: 14px;
  --radius: 6px;
  --font-heading: "Iowan Old Style", Georgia, "Liberation Serif", serif;
  --font-typed: "Courier Prime", "Courier New", "Liberation Mono", monospace;
  --baize: #2c3f39;
}

.app { display: flex; flex-direction: column; height: 100dvh; }
.app > main { flex: 1; min-height: 0; }

/* Each kind of mark has one color, on the scan and wherever else it's named. */
.kind-heading { --kind: #3d4f63; }
.kind-reference { --kind: #c2410c; }
.kind-date { --kind: #15803d; }
.kind-counter { --kind: #1d63d1; }
.kind-seal { --kind: #8a3fc0; }
.kind-mention { --kind: #c0266f; }
