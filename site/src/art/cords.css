.cord { fill: none; stroke-linecap: butt; }
.outline { stroke: #17142b; stroke-width: 9; }
.jacket { stroke: var(--cord); stroke-width: 5.5; stroke-linecap: round; }
.marking { stroke: var(--marking); stroke-width: var(--marking-width); stroke-dasharray: var(--dashes); }

/* Its dark edge sets it off from a white cord. */
.tape { fill: #c3c9d4; stroke: #17142b; stroke-width: 1.5; stroke-linejoin: miter; }

.plug-body { transition: translate 0.15s; }
.out .plug-body { translate: 0 34px; }
.casing { fill: var(--cord); stroke: #17142b; stroke-width: 2; }
.prongs { stroke: none; stroke-width: 3.5; }
.out .prongs { stroke: #f4d58d; }

.pilot { fill: #5c4a4a; }
.live .pilot { fill: #ff3b30; stroke: #ff3b3055; stroke-width: 6; }
