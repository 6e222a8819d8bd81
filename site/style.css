@import "stet/look";

@palette { color: #e9a94a; gray: warm }

:root {
  --font-heading: "Iowan Old Style", "Palatino Linotype", Palatino, Georgia, "Liberation Serif", serif;
  --radius: 10px;
  --night: #1b151b;
  --panel: #272027;
  --raised: #342b33;
  --edge: #4a3e47;
  --ink: #f4ead9;
  --faint: #b9aba6;
  --hurt: #f59a8c;
  --gain: #a8dc96;
  --room: #f2b65e;
  --wood: #9ccf8a;
  --pantry: #bdb0f7;
}

/* Side by side, the stage and the remarks are scaled to fill the window without scrolling. */
@media (min-width: 56.01rem) {
  :root { font-size: clamp(0.8125rem, min(1.25vw, 2vh), 1.5rem) }
}

body { background: var(--night); color: var(--ink) }

/* Each layer has one color, wherever on the page it comes up. */
[data-layer="room"] { --layer: var(--room) }
[data-layer="wood"] { --layer: var(--wood) }
[data-layer="pantry"] { --layer: var(--pantry) }

@media (prefers-reduced-motion: reduce) {
  * { animation: none !important; transition: none !important }
}
