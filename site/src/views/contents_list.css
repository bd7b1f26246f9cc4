.list-sheet {
  display: grid;
  grid-template-columns: minmax(0, 1fr);
  gap: 18px;
  margin: 0 24px 32px;
  padding: 28px 32px;
  border-radius: 3px;
  background: var(--card);
  box-shadow: 0 1px 6px #0003;
}
.list-sheet > header {
  display: flex;
  flex-wrap: wrap;
  align-items: center;
  justify-content: space-between;
  gap: 12px;
}
.office {
  margin: 0;
  color: var(--muted-foreground);
  font-size: 11px;
  letter-spacing: 0.12em;
  text-transform: uppercase;
}
h3 { margin: 0; font: 700 23px var(--font-heading); }

.rubber-stamp {
  margin: 0 12px 0 0;
  padding: 2px 14px;
  border: 4px double currentColor;
  border-radius: 6px;
  color: var(--alarm);
  font: 700 22px Arial, sans-serif;
  letter-spacing: 0.14em;
  text-transform: uppercase;
  rotate: -6deg;
}
@media (prefers-reduced-motion: no-preference) {
  .rubber-stamp { animation: stamp 280ms 150ms ease-in backwards; }
}
@keyframes stamp { from { scale: 2.2; opacity: 0; } }

.totals {
  display: grid;
  grid-template-columns: repeat(auto-fit, minmax(125px, 1fr));
  gap: 10px;
  margin: 0;
  padding: 12px 0;
  border-block: 3px double var(--border);
}
.totals dt { color: var(--muted-foreground); font-size: 12px; }
.totals dd { margin: 0; font: 700 24px var(--font-heading); }

.list-sheet :global(:is(table, tr, th, td)) { background: none; }
.code { white-space: nowrap; }
.title {
  margin-inline-start: var(--indent);
  font-size: 13px;
  font-weight: 600;
  overflow-wrap: anywhere;
}
.title.attached { font-weight: 400; }
.notes { padding-block: 4px; font-size: 13px; overflow-wrap: anywhere; white-space: pre-line; }

@media screen and (max-width: 900px) {
  .list-sheet { margin: 0 12px 20px; padding: 16px; }
}
@media print {
  .list-sheet { margin: 0; padding: 0; box-shadow: none; }
  .totals { display: flex; justify-content: space-between; }

  /* Paper can't be scrolled, so no cell may widen its column. Titles and notes share what's left. */
  .list-sheet :global(.data-table) { margin: 0; padding: 0; }
  .list-sheet :global(table) { width: 100%; table-layout: fixed; }
  .list-sheet :global(th:nth-child(1)) { width: 46px; }
  .list-sheet :global(th:nth-child(3)) { width: 15%; }
  .list-sheet :global(th:nth-child(4)) { width: 98px; }
  .list-sheet :global(th:nth-child(5)) { width: 10%; }
  .list-sheet :global(th:nth-child(6)) { width: 94px; }
  .list-sheet :global(td) { min-width: 0; padding-block: 8px; line-height: 18px; vertical-align: top; }
  .code { white-space: normal; overflow-wrap: anywhere; }
  .title { margin-inline-start: min(var(--indent), 30%); }
  .notes { padding-block: 0; }
}
