.top-bar {
  display: flex;
  align-items: center;
  gap: 14px;
  min-height: 48px;
  padding: 0 10px 0 14px;
  border-bottom: 1px solid var(--border);
  background: var(--card);
}

h1 {
  display: flex;
  align-items: center;
  gap: 8px;
  margin: 0;
  font-size: 17px;
  white-space: nowrap;
}
h1 :global(svg) { color: var(--primary-text); }
.box-name {
  max-width: clamp(3.6em, 14vw, 16em);
  overflow: hidden;
  text-overflow: ellipsis;
  white-space: nowrap;
}
.actions { display: flex; align-items: center; gap: 2px; margin-inline-start: auto; }

.top-bar :global([role="tablist"]) {
  align-self: stretch;
  margin: 0 0 0 14px;
  border: 0;
  box-shadow: none;
}
.progress {
  display: grid;
  gap: 3px;
  margin-inline-end: 12px;
  color: var(--muted-foreground);
  font-size: 12px;
  white-space: nowrap;
}
progress { width: 112px; height: 4px; }

@media (max-width: 900px) {
  .top-bar { flex-wrap: wrap; gap: 0 8px; padding: 6px 4px 0 12px; }
  h1 { flex-basis: 100%; font-size: 16px; }
  .top-bar :global([role="tablist"]) { gap: 12px; margin: 0; }
  .progress { position: absolute; inset: 7px 0 auto auto; font-size: 11px; }
  progress { display: none; }
  .actions { gap: 0; }
  .actions > :global(button) { min-width: 0; padding-inline: 6px; }
  .actions > .icon { width: 32px; }
}
