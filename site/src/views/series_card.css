.series { grid-column: 1 / -1; display: flex; align-items: center; gap: 0.5rem; padding: 0.55rem 0.6rem 0.55rem 0.85rem; border: 1px solid var(--border); border-radius: var(--radius); background: var(--card); }
.series > div { flex: 1; }
.series > button { flex: none; }
h2 { margin: 0; font-size: 1rem; }
p { margin: 0; font-size: 0.75rem; }
p:not(.warning) { color: var(--muted-foreground); }
.series-dialog { width: min(42rem, 100%); max-width: calc(100vw - 1rem); }
