dl { display: grid; grid-template-columns: repeat(auto-fill, minmax(15rem, 1fr)); gap: 0.8rem 1.5rem; margin: 0.6rem 0 0; font-size: 0.85rem; }
dt { font-weight: 600; color: var(--foreground); }
dd { margin: 0; color: var(--muted-foreground); }
