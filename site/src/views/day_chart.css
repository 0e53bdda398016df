.day-chart { position: relative; display: grid; gap: 0.2rem; margin-inline-start: 2.6rem; font-size: 0.6875rem; color: var(--muted-foreground); }

.plot { position: relative; height: 8.5rem; }
.plot.rain { height: 4rem; margin-block: 0.4rem; }
.plot.rain:first-child { height: 7rem; }
.tick { position: absolute; top: 50%; right: calc(100% + 0.4rem); translate: 0 -50%; white-space: nowrap; }

svg { display: block; width: 100%; height: 100%; overflow: visible; }
path { fill: none; vector-effect: non-scaling-stroke; }
.grid { stroke: var(--border); stroke-width: 0.75; }
.line { stroke: currentColor; stroke-width: 1.25; stroke-linejoin: round; }
.dots { stroke: currentColor; stroke-width: clamp(2px, 200px / var(--days), 5px); stroke-linecap: round; }
.bars { fill: var(--muted-foreground); }
.measure-high { color: var(--foreground); }
.measure-low { color: var(--muted-foreground); }

/* B's line is dashed, so that both show where the two thresholds are the same. */
.limit { stroke: var(--side); stroke-width: 2; }
.limit.side-b { stroke-dasharray: 5 4; }

/* Likewise for the means, and B's dots are smaller. */
.mean { color: var(--side); }
.mean.side-b .line { stroke-dasharray: 3 2; }
.mean.side-b .dots { stroke-width: clamp(1.5px, 140px / var(--days), 3.5px); }

.verdicts { position: relative; display: flex; height: 1.05rem; }
.verdicts .tick { color: var(--side-text); font-size: 0.8rem; }
.band { position: absolute; inset-block: 0; border-radius: 0.3rem; background: var(--side); }
.verdict { position: relative; flex: 1; min-width: 0; display: grid; place-items: center; overflow: hidden; color: var(--side); line-height: 1; }
.verdict.in-event { color: var(--card); }
.verdict.counts::before { content: ""; width: min(0.5rem, 80%); aspect-ratio: 1; border-radius: 50%; background: currentColor; }
.verdict.falls_short::before { content: ""; width: min(0.35rem, 60%); height: 1.5px; background: currentColor; }
.verdict.falls_short:not(.in-event) { color: var(--missing); }
.verdict.missing::before { content: "?"; font-weight: 700; }
.verdict.missing:not(.in-event) { background: var(--track); color: var(--muted-foreground); }

.dates { position: relative; height: 1rem; }
.dates span { position: absolute; translate: -50%; white-space: nowrap; }

.hover-days { position: absolute; inset: 0; display: flex; }
.hover-days span { flex: 1; }
.hover-days span:is(:hover, :focus-visible) { background: color-mix(in srgb, var(--foreground) 7%, transparent); }

/* A square end says that the event goes on outside the drawing. */
.band.cut-start { border-start-start-radius: 0; border-end-start-radius: 0; }
.band.cut-end { border-start-end-radius: 0; border-end-end-radius: 0; }

/* Over several months there's no room for marks, so each day is a stripe. */
.dense .verdict::before { display: none; }
.dense .verdict.counts:not(.in-event) { background: color-mix(in srgb, var(--side) 25%, transparent); }
.dense .verdict.falls_short.in-event { background: color-mix(in srgb, var(--card) 60%, transparent); }
.dense .verdicts .verdict.missing { background: var(--muted-foreground); }

.key { margin: 0.15rem 0 0; font-size: 0.72rem; color: var(--muted-foreground); }
