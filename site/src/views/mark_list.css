.marks { display: grid; gap: 3px; margin: 0; padding: 0; list-style: none; outline: none; }
.marks:empty { display: none; }

.marks li {
  display: grid;
  grid-template-columns: 112px minmax(0, 1fr) auto;
  align-items: center;
  margin: 0;
  border-inline-start: 4px solid var(--kind);
  border-radius: 4px;
  background: color-mix(in srgb, var(--kind) 8%, transparent);
}
.marks li.selected { background: color-mix(in srgb, var(--kind) 20%, transparent); }

select, input {
  width: 100%;
  min-height: 28px;
  padding-block: 0;
  padding-inline-start: 6px;
  border-color: transparent;
  background-color: transparent;
  box-shadow: none;
  font-size: 12.5px;
}
select { padding-inline-end: 24px; font-weight: 600; }
input { padding-inline-end: 0; text-overflow: ellipsis; }
input:hover, input:focus { border-color: var(--input); background-color: var(--background); }
h2 { display: flex; justify-content: space-between; gap: 12px; white-space: nowrap; }
#meaning {
  overflow: hidden;
  font: inherit;
  font-weight: 400;
  letter-spacing: 0;
  text-overflow: ellipsis;
  text-transform: none;
}
li small { grid-column: 1 / -1; padding: 0 7px 4px; }
