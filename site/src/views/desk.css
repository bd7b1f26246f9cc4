.desk {
  display: flex;
  flex-direction: column;
  height: 100%;
  background: var(--baize);
  color: #f1ede2;
}

/* The sheet is as large as fits, and keeps its shape so that a pointer's place can be scaled. */
.stage { flex: 1; min-height: 0; container-type: size; display: grid; place-items: center; }
.sheet { width: min(100cqw - 24px, (100cqh - 8px) * 600 / 848); box-shadow: 0 4px 24px #0007; }

.pager { display: flex; align-items: center; justify-content: center; gap: 8px; padding: 2px; }
.pager span { min-width: 7.5em; text-align: center; font-variant-numeric: tabular-nums; }
