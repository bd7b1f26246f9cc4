hgroup { display: grid; gap: 2px; }
h3 { margin: 0; font-size: 15px; line-height: 1.25; overflow-wrap: anywhere; }
.particulars { margin: 0; font-size: 12.5px; overflow-wrap: anywhere; }
.confirmed {
  display: flex;
  align-items: center;
  gap: 5px;
  min-height: 28px;
  color: var(--primary-text);
  font-weight: 600;
}
/* It wraps in the room that's left, and doesn't widen its folder. */
.no-reopen { flex: 1; width: 0; margin: 0; padding-inline-start: 10px; font-size: 12px; }
.parent { width: 100%; font-weight: 400; }
.parent span {
  flex: 1;
  overflow: hidden;
  text-align: start;
  text-overflow: ellipsis;
  white-space: nowrap;
}
