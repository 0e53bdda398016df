p { margin: 0; }
.summaries { display: grid; grid-template-columns: repeat(auto-fit, minmax(min(26rem, 100%), 1fr)); column-gap: 1rem; }
.summary { display: grid; grid-template-columns: auto 1fr; align-items: center; gap: 0.6rem; margin-top: 0.5rem; }
.summary b { color: var(--side-text); }
