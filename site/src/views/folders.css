.folders { --thumbnail: 58px; --space: 10px; display: grid; grid-template-columns: minmax(0, 1fr); gap: var(--space); padding: 12px; }

/* A proposal has a dashed edge, and a confirmed document is a solid manila folder. */
.folder, .pile { min-width: 0; margin: 0; padding: 6px 10px 10px; border: 1.5px dashed var(--folder-edge); border-radius: 8px; }
.folder { background: var(--card); transition: background-color 300ms; }
.folder.confirmed { border-style: solid; background: var(--manila); }
.folder.attached { margin-inline-start: 18px; }
.pile { border-color: transparent; background: color-mix(in srgb, var(--foreground) 7%, transparent); }

header { display: flex; align-items: center; gap: 5px; min-height: 24px; margin-bottom: 6px; }
header :global(svg) { flex: none; width: 13px; height: 13px; }
h3 { flex: 1; min-width: 0; margin: 0; overflow: hidden; font: 600 12px var(--font-sans); text-overflow: ellipsis; white-space: nowrap; }
h3 b { margin-inline-end: 2px; color: var(--primary-text); }

.standing { display: flex; align-items: center; gap: 3px; color: var(--muted-foreground); font-size: 11px; }
.confirmed .standing { color: var(--primary-text); font-weight: 600; }

.sheets { display: flex; flex-wrap: wrap; gap: var(--space); }
.sheets p { margin: 0; font-size: 12px; }
