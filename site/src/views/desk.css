.desk {
  container-type: inline-size;
  display: flex;
  flex-direction: column;
  height: 100%;
  background: var(--baize);
  color: #f1ede2;
}

/* The sheet is as large as fits, and keeps its shape so that a pointer's place can be scaled. */
.stage { flex: 1; min-height: 0; container-type: size; }
.sheet { width: min(100cqw - 24px, (100cqh - 8px) * 600 / 848); box-shadow: 0 4px 24px #0007; }

/* The zoom buttons go down beside the pager, where they don't cover a page's counter. */
.stage :global(:has(> button)) { bottom: -34px; }

.tools { display: flex; flex-wrap: wrap; justify-content: center; gap: 2px; padding: 6px 8px; }
.tools button {
  min-height: 30px;
  padding: 0 8px;
  gap: 5px;
  border-color: transparent;
  background: none;
  box-shadow: none;
  color: inherit;
  font-size: 13px;
}
.tools button:hover { background: #ffffff1a; }
.tools button[aria-pressed="true"] { background: #f1ede2; color: #22302b; }
.tools i {
  width: 10px;
  height: 10px;
  border-radius: 2px;
  background: var(--kind);
  outline: 1px solid #fff9;
}

.pager {
  display: flex;
  align-items: center;
  justify-content: center;
  gap: 2px;
  padding: 2px 124px 2px 8px;
}
.skip { width: 116px; margin-inline-end: auto; }
.pager > :last-child { margin-inline-end: auto; }
.pager span { min-width: 7.5em; text-align: center; font-variant-numeric: tabular-nums; }

@container (max-width: 470px) {
  .pager { padding: 2px 124px 2px 0; }
  .pager span { min-width: 0; white-space: nowrap; }
  .skip { display: none; }
}
