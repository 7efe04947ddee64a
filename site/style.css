@import "stet/look";

@palette { color: #d9480f; gray: warm }

:root {
  --font-heading: "Rockwell", "Roboto Slab", "Bitstream Charter", Georgia, serif;
  --radius: 10px;
  --night: #1b1830;
  --paper: #fbf4e2;
  --ink: #2b2540;
}

svg { stroke-linecap: round; stroke-linejoin: round; }
.lettering { font-family: var(--font-heading); font-weight: 700; text-anchor: middle; }

/* The colors of cord, and the marking that goes with each. */
.cord-orange { --cord: #ff8a2b; --marking: #ffc48f; --marking-width: 1.2; --dashes: none; }
.cord-blue { --cord: #4db2ff; --marking: #e4f4ff; --marking-width: 1.8; --dashes: 9 7; }
.cord-white { --cord: #f4f1ea; --marking: #8a86a0; --marking-width: 5.5; --dashes: 1.5 5; }
.cord-pink { --cord: #ff6fae; --marking: #fff; --marking-width: 2.2; --dashes: 2.2 6; }
.cord-green { --cord: #56d884; --marking: #17693c; --marking-width: 2.2; --dashes: 2.2 3 2.2 12; }
.cord-yellow { --cord: #ffe14d; --marking: #6b5410; --marking-width: 5.5; --dashes: 4 14; }
