.year-row {
  display: grid;
  grid-template-columns: 2.6rem minmax(0, 1fr) clamp(3.2rem, 14%, 8rem);
  align-items: center;
  column-gap: 0.5rem;
  font-size: 0.6875rem;
  font-variant-numeric: tabular-nums;
  line-height: 1;
  color: var(--muted-foreground);
}

.axis { position: sticky; top: 0; z-index: 1; padding-block: 0.4rem; background: var(--card); }
.months { display: flex; }
.months span { flex: 1; min-width: 0; text-align: center; }
.year { text-align: end; }

svg { display: block; width: 100%; height: 15px; }
.recorded { fill: var(--track); }
.month-lines { stroke: var(--card); stroke-width: 1.5; vector-effect: non-scaling-stroke; }
.missing-days { fill: var(--missing); }
.counting-days { fill: var(--side); opacity: 0.16; }
.event { fill: var(--fate); }

.counts { display: grid; grid-template-columns: 1fr 1fr; gap: 0.4rem; }
.count { display: grid; grid-template-columns: 2ch minmax(0, 1fr); align-items: center; gap: 0.25rem; }
.count b { font-weight: 500; text-align: end; color: var(--side-text); }
.count i { height: 7px; border-radius: 0 2px 2px 0; background: var(--side); opacity: 0.75; }
.dimmed { opacity: 0.13; }
