@import "stet/look";

@palette { color: #d9480f; gray: warm }

:root {
  --font-heading: "Rockwell", "Roboto Slab", "Bitstream Charter", Georgia, serif;
  --radius: 10px;
  --night: #1b1830;
  --paper: #fbf4e2;
  --dark-paper: #efe2bf;
  --ink: #2b2540;
  --faint-ink: #655e7a;
  --red-ink: #c8400c;
}

main { height: 100dvh; }

/* The street keeps its least height, and the bar scrolls if the rest isn't enough for it. */
.stage { container-type: inline-size; display: grid; grid-template-rows: minmax(120px, 1fr) minmax(0, auto); height: 100%; }
.window { container-type: size; position: relative; }
.bar { overflow-y: auto; background: var(--night); scrollbar-width: thin; }

svg { stroke-linecap: round; stroke-linejoin: round; }
.lettering { font-family: var(--font-heading); font-weight: 700; text-anchor: middle; }

/* The colors of cord, and the marking that goes with each. */
.cord-orange { --cord: #ff8a2b; --marking: #ffc48f; --marking-width: 1.2; --dashes: none; }
.cord-blue { --cord: #4db2ff; --marking: #e4f4ff; --marking-width: 1.8; --dashes: 9 7; }
.cord-white { --cord: #f4f1ea; --marking: #8a86a0; --marking-width: 5.5; --dashes: 1.5 5; }
.cord-pink { --cord: #ff6fae; --marking: #fff; --marking-width: 2.2; --dashes: 2.2 6; }
.cord-green { --cord: #56d884; --marking: #17693c; --marking-width: 2.2; --dashes: 2.2 3 2.2 12; }
.cord-yellow { --cord: #ffe14d; --marking: #6b5410; --marking-width: 5.5; --dashes: 4 14; }

/* A stall with power is lit, and moves while it's in view. One without is dark, limp and still. */
.stall:not(.live) { filter: brightness(0.6) saturate(0.5); }
.stall:not(.live) :is(.lit-only, .halos) { visibility: hidden; }
.stall:not(.live) .sags { transform: scale(1.04, 0.4) skewX(-9deg); }
.bulbs { fill: none; stroke: #77718f; stroke-width: 7; }
.live .bulbs { stroke: #fffbe0; }
.halos { fill: none; stroke: #ffd45e59; stroke-width: 18; }

.spin, .pulse, .circles { transform-box: fill-box; transform-origin: center; }
.sway, .sags { transform-box: fill-box; transform-origin: bottom; }
.sags { transition: transform 1.2s; }

@media (prefers-reduced-motion: no-preference) {
  .moving .spin { animation: spin 3s linear infinite; }
  .moving .pulse { animation: pulse 0.6s ease-in-out infinite alternate; }
  .moving .sway { animation: sway 0.6s ease-in-out infinite alternate; }
  .moving .bob { animation: bob 0.6s ease-in-out infinite alternate; }
  .moving .hop { animation: hop 0.4s ease-out infinite alternate; }
  .moving .rise { animation: rise 1.8s linear infinite; }
  .moving .flicker { animation: flicker 0.7s ease-out infinite; }
  .moving .turns { animation: spin 18s linear infinite; }
  .moving .circles { animation: circle 8s ease-in-out infinite; }
  .moving .backward { animation-direction: reverse; }
  .moving .slowly { animation-duration: 2.4s; }
}

@keyframes spin { to { rotate: 360deg; } }
@keyframes pulse { to { scale: 0.85; } }
@keyframes sway { from { rotate: -9deg; } to { rotate: 9deg; } }
@keyframes bob { to { translate: 0 -5px; } }
@keyframes hop { to { translate: 0 -27px; } }
@keyframes flicker { from { scale: 0.5; } 60% { opacity: 1; } to { opacity: 0; } }
@keyframes rise { to { translate: 0 -20px; opacity: 0; } }

/* A carousel horse passes in front, turns, and goes back more faintly behind. */
@keyframes circle {
  0% { translate: -94px; scale: 0 1; }
  10%, 40% { scale: 1 1; opacity: 1; }
  50% { translate: 94px; scale: 0 1; }
  60%, 90% { scale: -0.85 0.92; opacity: 0.4; }
  100% { translate: -94px; scale: 0 1; }
}

.followed { fill: none; stroke: var(--cord); stroke-opacity: 0.45; stroke-width: 22; }
.place { fill: none; stroke: #fffbe0; stroke-width: 3.5; filter: drop-shadow(0 0 3px #000); }
