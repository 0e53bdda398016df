.totals { display: grid; grid-template-columns: 1fr auto 1fr; align-items: center; gap: 0.5rem; }
.total { display: flex; flex-wrap: wrap; align-items: center; gap: 0 0.6rem; line-height: 1.2; }
.total.side-b { justify-content: end; }
.total strong { font: 700 2.6rem/1.1 var(--font-heading); color: var(--side-text); }
.noun { font-weight: 600; }

.shares { display: flex; gap: 2px; height: 0.6rem; margin-block: 0.5rem; border-radius: 0.3rem; overflow: hidden; }
.shares:empty { background: var(--track); }
.shares i { flex-basis: 0; min-width: 3px; background: var(--fate); transition: flex-grow 0.25s; }
.shares .side-a + .side-b { margin-inline-start: 0.5rem; }

.outcomes { display: flex; flex-wrap: wrap; gap: 0.25rem; margin-bottom: 0.3rem; }

.outcomes button {
  display: inline-flex;
  align-items: center;
  gap: 0.3rem;
  width: auto;
  padding: 0.2rem 0.5rem;
  border: 1px solid var(--border);
  border-radius: 1rem;
  font-size: 0.8rem;
}

.outcomes button::before { content: ""; width: 0.65rem; height: 0.65rem; border-radius: 2px; background: var(--fate); }
.outcomes button:disabled { opacity: 0.5; }
.outcomes button:enabled:hover { border-color: var(--fate); }
.outcomes [aria-pressed="true"] { border-color: var(--fate); background: color-mix(in srgb, var(--fate) 18%, var(--card)); }
.outcomes .side-a + .side-b { margin-inline-start: auto; }

@media (max-width: 40rem) {
  .total.side-b .two-lines { text-align: end; }
  .outcomes .side-a + .side-b { margin-inline-start: 0; }
}
