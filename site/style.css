@import "stet/look";

@palette { color: #c2410c; gray: warm; buttons: ink }

:root {
  --font-size: 15px;
  --font-heading: "Iowan Old Style", "Palatino Linotype", Charter, Georgia, serif;
  --track: light-dark(#f5f1eb, #26221f);
  --missing: light-dark(#c9c4bd, #55504b);
}

/* Definition A is drawn in warm colors, and B in blue. */
.side-a { --side: light-dark(#e8711c, #f79244); --side-text: light-dark(#ad4708, #fbab6c); }
.side-b { --side: light-dark(#2273c4, #5aa7f0); --side-text: light-dark(#195fa6, #8cc2f7); }

.fate-same { --fate: light-dark(#8a6a55, #b39580); }
.fate-shifted { --fate: light-dark(#f0a05e, #d98f52); }
.fate-split { --fate: light-dark(#d9b000, #f5d327); }
.fate-merged { --fate: light-dark(#9546c4, #c084f0); }
.fate-regrouped { --fate: light-dark(#ee6fb4, #f590c8); }
.fate-missed { --fate: light-dark(#d1231f, #ff5c54); }

.side-b .event { --fate: light-dark(#7fb2e3, #3f76ab); }
.side-b .event.fate-missed, .side-b.fate-missed { --fate: light-dark(#12508f, #8fd0ff); }
