.definition {
  padding: 0.6rem 0.5rem 0.7rem 0.85rem;
  border: 1px solid var(--border);
  border-top: 3px solid var(--side);
  border-radius: var(--radius);
  background: var(--card);
}

header { display: flex; align-items: center; gap: 0.5rem; }
h2 { flex: 1; margin: 0; font-size: 1.1rem; }
ul { margin: 0.3rem 0 0; padding: 0; list-style: none; }

li {
  display: grid;
  grid-template-columns: 3.9rem minmax(0, 1fr) 1.6rem;
  align-items: baseline;
  column-gap: 0.35rem;
  margin: 0;
  padding-block: 0.3rem;
  border-top: 1px solid var(--track);
}

li > button { align-self: start; width: 1.6rem; height: 1.6rem; min-height: 0; min-width: 0; color: var(--muted-foreground); }
.clause-name { font-size: 0.72rem; font-weight: 600; line-height: 1.15; color: var(--side-text); }
.words { display: flex; flex-wrap: wrap; align-items: baseline; gap: 0.2rem 0.28rem; font-size: 0.85rem; }

/* The fields are tinted words, so that a clause still reads as a sentence. */
.words :global(:is(select, input)) {
  width: auto;
  min-width: 0;
  height: 1.6rem;
  min-height: 0;
  padding: 0 0.35rem;
  border: 0;
  border-bottom: 1px solid var(--side);
  border-radius: 4px 4px 0 0;
  box-shadow: none;
  background-color: color-mix(in srgb, var(--side) 10%, var(--card));
  font-size: inherit;
  field-sizing: content;
}

.words :global(select) {
  appearance: none;
  padding-inline-end: 1rem;
  background-image: conic-gradient(from -40deg at 50% 100%, var(--side-text) 80deg, transparent 0);
  background-position: right 0.25rem center;
  background-size: 0.5rem 0.28rem;
  background-repeat: no-repeat;
  cursor: pointer;
}

.words :global(input) { font-weight: 600; }

footer { display: flex; flex-wrap: wrap; gap: 0.3rem; margin-top: 0.3rem; }
footer button { height: 1.6rem; min-height: 0; padding-inline: 0.4rem 0.55rem; gap: 0.2rem; border-style: dashed; border-radius: 1rem; box-shadow: none; font-size: 0.75rem; }

.remark { flex-basis: 100%; font-size: 0.75rem; line-height: 1.3; }
.remark:not(.warning) { color: var(--muted-foreground); }
.remark button { font-size: inherit; }
