@import "stet/look";

@palette { color: #2f6b57; gray: warm }

:root {
  --font-size: 14px;
  --radius: 6px;
  --font-heading: "Iowan Old Style", Georgia, "Liberation Serif", serif;
  --font-typed: "Courier Prime", "Courier New", "Liberation Mono", monospace;
  --baize: #2c3f39;
}

.app { display: flex; flex-direction: column; height: 100dvh; }
.app > main { flex: 1; min-height: 0; }
