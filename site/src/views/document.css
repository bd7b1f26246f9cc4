hgroup { display: grid; gap: 2px; }
h3 { margin: 0; font-size: 15px; line-height: 1.25; overflow-wrap: anywhere; }
.particulars { margin: 0; font-size: 12.5px; overflow-wrap: anywhere; }
.confirmed { display: flex; align-items: center; gap: 5px; min-height: 28px; color: var(--primary-text); font-weight: 600; }
