@import "stet/look";
@palette { color: #e8a33d; gray: warm }

:root { --font-heading: Georgia, "Iowan Old Style", serif; --font-size: 14px; --radius: 6px; }
body { margin: 0; }

main {
  display: grid;
  grid-template:
    "header inspector" auto
    "stage inspector" minmax(0, 1fr)
    "desk inspector" 14.5rem
    / minmax(0, 1fr) clamp(19rem, 24vw, 26rem);
  height: 100dvh;
  min-height: 38rem;
  background: #120f0e;
}

main > header { grid-area: header; display: flex; flex-wrap: wrap; align-items: center; gap: 0.5rem 1.25rem; padding: 0.5rem 1rem; }
h1 {
  margin: 0 auto 0 0;
  font-size: 1.4rem;
  color: transparent;
  background: linear-gradient(90deg, #e6e8ee, #f2cf72 25%, #e08c4a 50%, #c07ae0 72%, #6f9cff) text;
}

/* The station buttons span the same part of the stage as the wide camera's 208 by 108 units. */
.stage { grid-area: stage; position: relative; container-type: size; }
#room { display: block; width: 100%; height: 100%; touch-action: none; cursor: grab; }
#room:active { cursor: grabbing; }
.stage .alert { position: absolute; inset: 1rem 1rem auto; }
.stations { position: absolute; inset: auto 0 0; margin: auto; width: min(100cqw, 100cqh * 208 / 108); aspect-ratio: 208 / 9.4; }
.stations button {
  position: absolute;
  top: 50%;
  translate: -50% -50%;
  min-width: 10.5%;
  min-height: 1.9rem;
  padding: 0 0.3rem;
  font: 600 clamp(0.68rem, 1.5cqw, 1rem) var(--font-heading);
  color: #f0dcb8;
  background: #1c120b;
  border: 1px solid #7a5a2e;
}
.stations button:hover { border-color: #f2c46a; }
.stations button[aria-pressed="true"] { color: #241505; background: #e8b45a; }

.inspector { grid-area: inspector; display: flex; flex-direction: column; min-height: 0; border-left: 1px solid var(--border); }
#close-up { display: block; flex: 1 1 0; width: 100%; min-height: 0; }

@media (max-width: 56rem) {
  main { grid-template: "header" auto "stage" 56vw "inspector" 34rem "desk" auto / minmax(0, 1fr); height: auto; }
  .inspector { margin-top: 0.75rem; border-left: 0; }
}
