@import "stet/look";
@palette { color: #e8a33d; gray: warm }

:root { --font-heading: Georgia, "Iowan Old Style", serif; --font-size: 14px; --radius: 6px; }
body { margin: 0; }

main {
  display: grid;
  grid-template:
    "header inspector" auto
    "stage inspector" minmax(0, 1fr)
    "desk inspector" minmax(14.75rem, auto)
    / minmax(0, 1fr) clamp(19rem, 24vw, 26rem);
  height: 100dvh;
  min-height: 38rem;
  background: #120f0e;
}

main > header { grid-area: header; display: flex; flex-wrap: wrap; align-items: center; gap: 0.5rem 1.25rem; padding: 0.5rem 1rem; }
h1 {
  margin: 0 auto 0 0;
  font-size: 1.4rem;
  color: transparent;
  background: linear-gradient(90deg, #e6e8ee, #f2cf72 25%, #e08c4a 50%, #c07ae0 72%, #6f9cff) text;
}

.keys-title { justify-content: space-between; }
.keys-title h2 { margin: 0; }

/* The station buttons span the same part of the stage as the wide camera's 208 by 108 units. */
.stage { grid-area: stage; position: relative; container-type: size; }
#room { display: block; width: 100%; height: 100%; touch-action: none; cursor: grab; }
#room:active { cursor: grabbing; }
.stage .alert { position: absolute; inset: 1rem 1rem auto; }
.stations { position: absolute; inset: auto 0 0; margin: auto; width: min(100cqw, 100cqh * 208 / 108); aspect-ratio: 208 / 9.4; }
.stations button {
  position: absolute;
  top: 50%;
  translate: -50% -50%;
  min-width: 10.5%;
  min-height: 1.9rem;
  padding: 0 0.3rem;
  font: 600 clamp(0.68rem, 1.5cqw, 1rem) var(--font-heading);
  color: #f0dcb8;
  background: #1c120b;
  border: 1px solid #7a5a2e;
}
.stations button:hover { border-color: #f2c46a; }
.stations button[aria-pressed="true"] { color: #241505; background: #e8b45a; }

.inspector { grid-area: inspector; display: flex; flex-direction: column; min-height: 0; border-left: 1px solid var(--border); }
#close-up { display: block; flex: 1 1 0; width: 100%; min-height: 0; }
.inspector [role="tablist"] { gap: 0; }
.inspector [role="tab"] { flex: 1; justify-content: center; }
.inspector [role="tabpanel"] { display: flex; flex: 1 1 0; flex-direction: column; min-height: 0; margin: 0; padding: 0; }
.legend { display: flex; justify-content: space-between; height: calc(0.7rem + 2lh); margin: 0; padding: 0.7rem 1rem 0; font-size: 0.8rem; line-height: 1.2; background: linear-gradient(90deg, var(--ramp)) top / 100% 0.5rem no-repeat; }
/* Each color has a fifth of the ramp, with its name and its heat below the middle of that. */
.legend-surface { --ramp: #d9c172 5% 15%, #bb7638 25% 35%, #8c3499 45% 55%, #2759bf 65% 75%, #728e9f 85% 95%; justify-content: space-around; padding-inline: 0; }
.legend-surface span { width: 3.8em; text-align: center; }
.legend-heat { --ramp: #19307b, #9d30a6, #dc6830, #e2d97b; }
.legend-carbon { --ramp: #d9d9cc, #7bc46f, #278885, #103050; }
.legend-cut { --ramp: #4b4b4b, #6b6b6b 30%, #b4b4b4 30%, #e6e6e6; }
.readout { padding: 0.5rem 1rem 0.75rem; }
.readout dl { display: grid; grid-template-columns: repeat(3, 1fr); margin: 0.25rem 0; }
.readout dt { font-size: 0.8rem; color: var(--muted-foreground); }
.readout dd { margin: 0; font-size: 1.2rem; font-variant-numeric: tabular-nums; }
/* The longest reasons take two lines, and the close-up shouldn't jump when one comes. */
.readout p { min-height: 2lh; margin: 0; font-size: 0.8rem; }

.verdict { position: absolute; inset: 0.5rem 1rem auto; width: fit-content; margin: auto; padding: 0.3rem 1rem; font: clamp(0.85rem, 2cqw, 1.3rem) var(--font-heading); background: #3a100ce6; border: 1px solid #e0604a; border-radius: var(--radius); pointer-events: none; }
.verdict.sound { background: #0e2c18e6; border-color: #5fbf7a; }

.desk { grid-area: desk; display: grid; grid-template-columns: 1fr 1fr; gap: 1.5rem; min-height: 0; padding: 0.25rem 1rem 0.75rem; }
.guide { display: flex; flex-direction: column; gap: 0.5rem; padding-top: 0.6rem; }
.speech { margin: 0; font: italic clamp(1rem, 1.6vw, 1.4rem) / 1.35 var(--font-heading); color: #f3dfba; }
.lessons { --gap: 0.35rem; margin-top: auto; }
.lessons [aria-pressed="true"] { color: #241505; background: #e8b45a; }

/* Only the smith's words and the lessons' buttons can make the desk taller. */
.notebook { display: flex; flex-direction: column; min-width: 0; min-height: 0; contain: size; }
.notebook [role="tabpanel"] { flex: 1; min-height: 0; margin: 0; padding: 0.4rem 0 0; overflow: auto; }
/* The table's usual columns are too wide for the notebook. */
.notebook table { width: 100% !important; min-width: 0 !important; table-layout: auto; }
.notebook :is(col, td, th) { width: auto !important; min-width: 0; height: auto; padding: 0.1rem 0.3rem; font-size: 0.75rem; }
.balance { margin: 0 0 0.2rem; font-size: 0.78rem; color: var(--muted-foreground); }
.chart { position: relative; height: 100%; overflow: hidden; background: #1b1614; border-radius: var(--radius); }
.chart svg { position: absolute; width: calc(100% - 8rem); height: 100%; }
.chart polyline { fill: none; stroke: currentColor; stroke-width: 2; stroke-linejoin: round; vector-effect: non-scaling-stroke; }
.chart .probe { color: #fff1cf; }
.chart .core { color: #e8703d; }
.chart .key { position: absolute; bottom: 0.1rem; right: 0.4rem; display: flex; gap: 0.75rem; font-size: 0.72rem; }
.level { position: absolute; inset-inline: 0; padding-right: 0.4rem; translate: 0 -100%; font-size: 0.7rem; line-height: 1.1; text-align: right; color: var(--muted-foreground); border-bottom: 1px dashed #4d4038; }

/* A narrow window, or a sideways phone of any width, has a page that scrolls. */
@media (max-width: 56rem), (pointer: coarse) and (min-aspect-ratio: 3/2) and (max-height: 32rem) {
  main { grid-template: "header" auto "stage" 56vw "hint" auto "speech" auto "inspector" auto "lessons" auto "notebook" 16rem / minmax(0, 1fr); height: auto; }
  .desk, .guide { display: contents; }
  .guide > small { grid-area: hint; padding: 0.6rem 1rem 0.2rem; }
  .lessons { grid-area: lessons; padding: 0 1rem 0.5rem; }
  .notebook { grid-area: notebook; padding: 0 1rem 1rem; }
  .speech { grid-area: speech; min-height: 4.1em; padding: 0 1rem; }
  .inspector { border-left: 0; }
  .inspector [role="tabpanel"] { flex: none; }
  /* The close-up gets what the first screen has left, so that the edge is in view with the stations and the smith's words. */
  #close-up { flex: none; height: clamp(13rem, 100svh - 56vw - 19.25rem, 24rem); }
}

/* The room takes every swipe, so a sideways phone has a column beside it to scroll by. */
@media (pointer: coarse) and (min-aspect-ratio: 3/2) and (max-height: 32rem) {
  main {
    grid-template:
      "header header" auto
      "stage speech" 1fr
      "stage hint" auto
      "inspector inspector" auto
      "lessons lessons" auto
      "notebook notebook" 16rem
      / minmax(0, 2fr) minmax(0, 1fr);
  }
  /* The first screen also has a header of two rows, and the stations' buttons hang a little below the room. */
  .stage { height: min(35vw, 100svh - 6.5rem); margin-bottom: 0.5rem; }
  #close-up { height: calc(100svh - 6rem); }
}
