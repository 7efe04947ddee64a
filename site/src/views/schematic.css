.schematic { display: block; width: 100%; max-width: 28rem; font-size: 13px; fill: var(--ink); }
.inked { stroke: var(--ink); stroke-width: 1.6; }
.body { fill: #cfcbd6; transition: fill 0.3s; }
.powered .body { fill: #ffd966; }
.rays { fill: none; stroke: var(--red-ink); stroke-width: 5; stroke-dasharray: 0.45 0.55; stroke-linecap: butt; }
.called text:not(.lettering) { fill: var(--red-ink); }
.plug-symbol, .loose-end circle { fill: var(--cord); }
.loose-end:not(.held) { opacity: 0.55; }
[role="button"] { cursor: pointer; }
[role="button"]:focus:not(:focus-visible) { outline: none; }

/* After a tap, the hover would stay on whichever plug the browser had moved it to. */
@media (hover: hover) {
  [role="button"]:hover .inked { stroke-width: 2.6; }
}

@media (prefers-reduced-motion: no-preference) {
  .branch { transition: translate 0.4s; }
}
