.findings {
  display: grid;
  gap: 4px;
  margin: 0;
  padding: 0;
  outline: none;
  list-style: none;
  font-size: 12.5px;
}
.findings:empty { display: none; }
li { display: flex; align-items: start; gap: 6px; margin: 0; }
li > :global(svg) { flex: none; width: 14px; height: 14px; margin-top: 2px; }
span { flex: 1; min-width: 0; overflow-wrap: anywhere; }
button { flex: none; min-height: 0; font-size: inherit; }
.answers { display: flex; flex: none; gap: 10px; }
.lacking { color: var(--alarm); }
.unmarked { margin: 2px 0 0; font-size: 12.5px; }
