.invitation { position: sticky; bottom: 0; padding-block: 0.5rem; background: var(--card); display: flex; flex-wrap: wrap; align-items: center; justify-content: space-between; gap: 0.5rem; margin: 0.1rem 0 -0.5rem; font-size: 0.85rem; }

.close-up {
  position: sticky;
  bottom: 0;
  z-index: 2;
  margin: 0.75rem -0.4rem -0.4rem;
  padding: 0.6rem 0.9rem 0.5rem;
  border: 1px solid var(--input);
  border-radius: var(--radius);
  background: var(--card);
  box-shadow: 0 -4px 24px rgb(0 0 0 / 0.16);
  outline: none;
}

/* In a low window, it would cover all of the years. */
@media (max-height: 36rem) { .close-up { position: static; } }

header { display: flex; align-items: start; gap: 0.5rem; }
.title { flex: 1; display: flex; flex-wrap: wrap; align-items: center; gap: 0.1rem 0.55rem; min-height: 1.9rem; font-size: 0.85rem; }
h2 { margin: 0; font-size: 1.15rem; }
nav { display: flex; align-items: center; }
.place { margin-inline-end: 0.3rem; white-space: nowrap; color: var(--muted-foreground); }

/* Two lines are kept for it, so that the buttons stay put from one event to the next. */
.story { min-height: 2lh; margin: 0.15rem 0 0.5rem; font-size: 0.875rem; line-height: 1.35; }
.note { margin: 0.15rem 0 0; font-size: 0.72rem; color: var(--muted-foreground); }

@media (max-width: 40rem) {
  h2 { font-size: 0.95rem; }
  .place { display: none; }
}
