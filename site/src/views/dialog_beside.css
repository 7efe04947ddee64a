/* The clearance is as wide as a browser will move a tap to find it a button. */
.beside {
  --clearance: 16px;

  inset-block: var(--above) var(--below);
  max-height: calc(100dvh - var(--above) - var(--below) - 2 * var(--clearance));
  margin-block: auto;
  background: var(--paper);
  color: var(--ink);
}

.beside :global(h2) { font: 700 1.5rem var(--font-heading); }
.beside :global(p) { margin: 0; }
