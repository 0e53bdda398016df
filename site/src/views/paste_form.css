textarea { height: 10rem; field-sizing: fixed; font: 0.8rem/1.4 ui-monospace, monospace; }
.muted { margin: 0; font-size: 0.85rem; }
.narrow-fields { --field-width: 9rem; }
[role="status"]:empty { display: none; }
.matches { margin: 0 0 0.5rem; font-size: 0.85rem; }

.summary { padding: 0.6rem 0.8rem; border-radius: var(--radius); background: var(--track); font-size: 0.85rem; }
.summary p { margin: 0; font-weight: 600; }
.summary ul { display: flex; flex-wrap: wrap; gap: 0 1.25rem; margin: 0.2rem 0 0; padding: 0; list-style: none; }
.summary li { margin: 0; }
