@import "stet/look";

@palette { color: #c2410c; gray: warm; buttons: ink }

:root {
  --font-size: 15px;
  --font-heading: "Iowan Old Style", "Palatino Linotype", Charter, Georgia, serif;
  --track: light-dark(#f5f1eb, #26221f);
  --gained: light-dark(#12508f, #8fd0ff);
  --lost: light-dark(#d1231f, #ff5c54);
  --missing: light-dark(#c9c4bd, #55504b);
}

/* Definition A is drawn in warm colors, and B in blue. */
.side-a { --side: light-dark(#e8711c, #f79244); --side-text: light-dark(#ad4708, #fbab6c); }
.side-b { --side: light-dark(#2273c4, #5aa7f0); --side-text: light-dark(#195fa6, #8cc2f7); }

.fate-same { --fate: light-dark(#8a6a55, #b39580); }
.fate-shifted { --fate: light-dark(#f0a05e, #d98f52); }
.fate-split { --fate: light-dark(#d9b000, #f5d327); }
.fate-merged { --fate: light-dark(#9546c4, #c084f0); }
.fate-regrouped { --fate: light-dark(#ee6fb4, #f590c8); }
.fate-missed { --fate: var(--lost); }
.fate-no_data { --fate: light-dark(#0d9488, #2dd4bf); }

.side-b .event, .side-b.fate { --fate: light-dark(#7fb2e3, #3f76ab); }
.side-b .event.fate-missed, .side-b.fate-missed { --fate: var(--gained); }
.side-b .event.fate-no_data, .side-b.fate-no_data { --fate: light-dark(#1c1917, #f5f5f4); }

html, body { background: light-dark(#faf7f2, #171412); }

.page { max-width: 96rem; margin-inline: auto; padding: 0.9rem clamp(0.6rem, 2vw, 1.75rem) 3rem; }

.masthead { display: flex; flex-wrap: wrap; align-items: center; justify-content: space-between; gap: 0.5rem 1rem; }
.masthead h1 { font-size: 1.6rem; }
.masthead p { margin: 0; font-size: 0.9rem; color: var(--muted-foreground); }

.bench { display: grid; gap: 1rem; margin-top: 0.8rem; padding: 0; }
.definitions { display: grid; grid-template-columns: repeat(auto-fit, minmax(min(21rem, 100%), 1fr)); align-content: start; gap: 0.75rem; }
.results { display: grid; grid-template-columns: minmax(0, 1fr); align-content: start; gap: 1rem; }

@media (min-width: 62rem) {
  .bench { grid-template-columns: 25.5rem minmax(0, 1fr); align-items: start; }
  .definitions { position: sticky; top: 0.5rem; max-height: calc(100dvh - 1rem); overflow-y: auto; }
}

.panel { padding: 0.85rem 1rem 1rem; border: 1px solid var(--border); border-radius: var(--radius); background: var(--card); }

.letter {
  display: inline-grid;
  place-items: center;
  width: 1.5em;
  height: 1.5em;
  border-radius: 50%;
  background: var(--side-text);
  color: var(--card);
  font: 700 0.95rem/1 var(--font-sans);
}

.two-lines { display: grid; text-align: start; }
.two-lines small { color: var(--muted-foreground); }
[role="menuitem"] .two-lines { padding-block: 0.35rem; line-height: 1.25; }

/* A setting reads as a sentence, with its field inside. */
.setting { display: block; margin: 0.3rem 0; font-size: 0.85rem; font-weight: 400; }
.setting :is(select, input) { display: inline-block; width: auto; height: 1.8rem; min-height: 0; margin-inline: 0.4rem; padding-block: 0; font-size: inherit; }

/* A number field's width allows for its digits and its arrows, and for only this much padding. */
.setting input { padding-inline: 0.35rem; }

dialog form { max-width: none; }
.field-grid { display: grid; grid-template-columns: repeat(auto-fill, minmax(var(--field-width, 14rem), 1fr)); align-items: start; gap: 1rem; }

.fate { display: inline-flex; align-items: center; gap: 0.35rem; white-space: nowrap; }
.fate::before { content: ""; width: 0.65rem; height: 0.65rem; border-radius: 2px; background: var(--fate); }

[role="tooltip"] { max-width: 28rem; white-space: pre-line; }

.panel hgroup h2 { margin: 0; font-family: var(--font-heading); font-size: 1.35rem; }
.panel hgroup p { margin: 0.1rem 0 0; font-size: 0.85rem; color: var(--muted-foreground); }

.toolbar { --gap: 0.3rem; }
