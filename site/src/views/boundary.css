#verdict { font-weight: 600; }
.warning { font-size: 12.5px; }

.clues { display: grid; gap: 2px; padding: 0; list-style: none; font-size: 12.5px; }
.clues:empty { display: none; }
.clues li { margin: 0; }
.clues b { display: inline-block; width: 4.2em; color: var(--muted-foreground); font-size: 11.5px; }
.clues .for b { color: var(--primary-text); }

.segmented { display: flex; width: 100%; }
.segmented button { flex: 1; padding-inline: 4px; white-space: nowrap; }
