.folders {
  --thumbnail: 58px;
  --space: 10px;
  display: grid;
  grid-template-columns: minmax(0, 1fr);
  gap: var(--space);
  padding: 12px;
  outline: none;
}

/* A proposal has a dashed edge, and a confirmed document is a solid manila folder. */
.folder, .pile {
  min-width: 0;
  margin: 0;
  padding: 6px 10px 10px;
  border: 1.5px dashed var(--folder-edge);
  border-radius: 8px;
}
.folder { background: var(--card); transition: background-color 300ms; }
.folder.confirmed { border-style: solid; background: var(--manila); }
.folder.indented { margin-inline-start: 18px; }
.pile {
  border-color: transparent;
  background: color-mix(in srgb, var(--foreground) 7%, transparent);
}

header { display: flex; align-items: center; gap: 5px; min-height: 24px; margin-bottom: 6px; }
header :global(svg) { flex: none; width: 13px; height: 13px; }
h3 {
  flex: 1;
  min-width: 0;
  margin: 0;
  overflow: hidden;
  font: 600 12px var(--font-sans);
  text-overflow: ellipsis;
  white-space: nowrap;
}
h3 b { margin-inline-end: 2px; color: var(--primary-text); }

.standing {
  display: flex;
  align-items: center;
  gap: 3px;
  color: var(--muted-foreground);
  font-size: 11px;
}
.confirmed .standing { color: var(--primary-text); font-weight: 600; }

.sheets { display: flex; flex-wrap: wrap; gap: var(--space); }
.sheets p { margin: 0; font-size: 12px; }
.standing.close { color: light-dark(#8a5200, #f0b860); font-weight: 600; }
.folder.pinned { border-inline-start: 4px solid var(--primary); }

.folders.spread {
  --thumbnail: 96px;
  --space: 18px;
  display: flex;
  flex-wrap: wrap;
  gap: 14px;
  padding: 0 24px 32px;
}
.spread .folder, .spread .pile {
  display: flex;
  flex-direction: column;
  gap: 8px;
  flex: 1 1 auto;
  min-width: min(292px, 100%);
  margin: 0;
  padding: 10px 18px 12px;
}

/* A folder is as wide as its scans, and its words wrap to that. */
.spread header, .details { width: 0; min-width: 100%; }
.spread header { margin-bottom: -8px; }
.spread h3 { font-size: 13px; }
footer { display: flex; align-items: center; margin-top: auto; }

.slot { position: relative; }
.scissors {
  position: absolute;
  inset: 0 100% 0 auto;
  display: grid;
  place-items: center;
  width: var(--space);
  min-height: 0;
  padding: 0;
  border-radius: 4px;
  color: var(--muted-foreground);
}
.scissors :global(svg) { width: 13px; height: 13px; rotate: 90deg; }
.scissors:hover, .scissors:focus-visible {
  background: var(--primary);
  color: var(--primary-foreground);
}

@media (max-width: 900px) {
  .folders.spread { --thumbnail: 64px; padding-inline: 12px; }
  .spread .folder, .spread .pile { padding-inline-end: 10px; }
}
