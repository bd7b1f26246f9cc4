.help { width: min(720px, 94vw); max-width: none; }
header { display: flex; align-items: center; justify-content: space-between; }
h2 { margin: 0; font-size: 20px; }
ol { display: grid; gap: 6px; }
.help :global(dl.shortcuts) { display: block; columns: 280px 2; column-gap: 36px; font-size: 13px; }
.help :global(dl.shortcuts > *) { break-inside: avoid; }

.welcome { background: var(--manila); }
