.yearly { --background: var(--card); font-size: 0.9rem; }
.yearly :global(tr):has(.incomplete) { --row-background: var(--track); font-style: italic; }
.incomplete { font-weight: 600; }
