.trials { margin: 0.6rem 0 0; padding: 0; list-style: none; outline: none; }

li {
  display: grid;
  grid-template-columns: minmax(0, 1fr) minmax(8rem, 14rem) auto;
  align-items: center;
  gap: 0.4rem 1.25rem;
  margin: 0;
  padding-block: 0.55rem;
  border-top: 1px solid var(--border);
}

.words { font-size: 0.875rem; line-height: 1.35; }
.words p { margin: 0; }
.words span { color: var(--side-text); }
small:not(.warning) { color: var(--muted-foreground); }
small.warning { display: block; }

.change { display: grid; gap: 0.2rem; text-align: center; }
.figures b { font-size: 1.15rem; }
.bar { position: relative; height: 0.6rem; border-radius: 0.3rem; background: var(--track); }
.bar::after { content: ""; position: absolute; inset: -0.15rem auto -0.15rem 50%; border-left: 1px solid var(--muted-foreground); }
.bar i { position: absolute; inset-block: 0; left: 50%; background: var(--gained); }
.bar .fewer { left: auto; right: 50%; background: var(--lost); }

@media (max-width: 40rem) {
  li { grid-template-columns: minmax(0, 1fr) auto; }
  .words { grid-column: 1 / -1; }
}
