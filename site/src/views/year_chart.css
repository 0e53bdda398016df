.year-chart { --label-width: 2.6rem; }
.long-labels { --label-width: 3.4rem; }

.year-row {
  display: grid;
  grid-template-columns: var(--label-width) minmax(0, 1fr) clamp(3.2rem, 14%, 8rem);
  align-items: center;
  column-gap: 0.5rem;
  font-size: 0.6875rem;
  font-variant-numeric: tabular-nums;
  line-height: 1;
  scroll-margin-block: 2rem 25rem;
  color: var(--muted-foreground);
}

.axis { position: sticky; top: 0; z-index: 1; padding-block: 0.4rem; background: var(--card); }
.months { display: flex; container-type: inline-size; }
.months small { font-size: inherit; color: inherit; }
@container (max-width: 22rem) { .months:has(> :nth-child(8)) small { display: none; } }
.months span { flex: 1; min-width: 0; text-align: center; }
.year { text-align: end; white-space: nowrap; }

svg { display: block; width: 100%; height: 16px; overflow: visible; }
.recorded { fill: var(--track); }
.month-lines { stroke: var(--card); stroke-width: 1.5; vector-effect: non-scaling-stroke; }
.missing-days { fill: var(--missing); }
.counting-days { fill: var(--side); opacity: 0.16; }
.filtered .counting-days { opacity: 0; }
.event { fill: var(--fate); }
.runs-on { fill: var(--side-text); }

.counts { display: grid; grid-template-columns: 1fr 1fr; gap: 0.4rem; }
.count { display: grid; grid-template-columns: minmax(2ch, auto) 1ch minmax(0, 1fr); align-items: center; }
.count b { font-weight: 500; text-align: end; color: var(--side-text); }
.count span { font-weight: 700; color: var(--foreground); }
.count i { grid-column: 3; height: 7px; border-radius: 0 2px 2px 0; background: var(--side); opacity: 0.75; }
.dimmed { opacity: 0.13; }

svg:has(.event) { cursor: pointer; }
svg:has(.event):hover .recorded { fill: color-mix(in srgb, var(--foreground) 10%, var(--card)); }
.current .year { font-weight: 700; color: var(--foreground); }
.picked { fill: none; stroke: var(--foreground); stroke-width: 2; vector-effect: non-scaling-stroke; }

.key { display: flex; flex-wrap: wrap; gap: 0.1rem 1.1rem; margin: 0.5rem 0 0 calc(var(--label-width) + 0.5rem); font-size: 0.72rem; color: var(--muted-foreground); }
.swatch { display: inline-block; width: 0.9rem; height: 0.65rem; margin-inline-end: 0.35rem; vertical-align: -0.05rem; }
.swatch.lanes { background: linear-gradient(#f0a05e 45%, transparent 0 55%, #7fb2e3 0); }
.swatch.faint { background: linear-gradient(#e8711c 45%, transparent 0 55%, #2273c4 0); opacity: 0.2; }
.swatch.gap { background: var(--missing); }
.counts .title { padding-inline-start: 0.5ch; font-weight: 700; color: var(--side-text); }
