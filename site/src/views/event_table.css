.events { --background: var(--card); font-size: 0.9rem; }
.link { white-space: nowrap; }
