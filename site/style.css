@import "stet/look";

@palette { color: #f7b916; gray: warm; buttons: ink }

:root {
  --bus-yellow: #f7b916;
  --panel-radius: 0.9rem;
  --paper: #f4f2ec;
  --wasted: #d9480f;
  --off-road: #474d58;
}

@media screen and (prefers-color-scheme: dark) {
  :root { --paper: #0f0f10; --wasted: #ff9270; --off-road: #9aa3b2; }
}

body { background: var(--paper); }

/* Each service has a color, which it keeps in every drawing. */
[class*="rung-"] { --rung: oklch(0.76 0.13 var(--hue)); --on-rung: #16181c; }
.rung-0, .rung-6, .rung-12 { --hue: 190; }
.rung-1, .rung-7 { --hue: 255; }
.rung-2, .rung-8 { --hue: 310; }
.rung-3, .rung-9 { --hue: 85; }
.rung-4, .rung-10 { --hue: 140; }
.rung-5, .rung-11 { --hue: 0; }
