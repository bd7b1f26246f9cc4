.comparison { width: min(1160px, 96vw); max-width: none; }
header { display: flex; align-items: center; justify-content: space-between; gap: 12px; }
h2 { margin: 0; }
.pair {
  display: grid;
  grid-template-columns: 1fr 1fr minmax(0, 0.9fr);
  align-items: start;
  gap: 16px;
}
dl { display: grid; grid-template-columns: auto 1fr; gap: 6px 14px; margin: 0; }
dt { font-weight: 600; }
dd { margin: 0; }

@media (max-width: 860px) {
  .pair { grid-template-columns: 1fr 1fr; }
  .pair > .stack { grid-column: 1 / -1; }
}
