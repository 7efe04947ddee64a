.whole-diagram {
  --height: calc(100dvh - 1rem);
  --padding: 0.6rem;

  display: flex;
  flex-direction: column;
  gap: 0.5rem;
  width: 28rem;
  max-width: calc(100vw - 1rem);
  max-height: var(--height);
  margin: auto;
  padding: var(--padding);
  border-radius: var(--radius);
  background: var(--paper);
  color: var(--ink);
}

/* The diagram shrinks to fit the window, so that none of it has to be scrolled to. */
.whole-diagram :global(.schematic) {
  min-height: 0;
  max-height: calc(var(--height) - 2 * var(--padding) - 2px);
  margin: 0;
}

.brief { display: grid; grid-template-columns: minmax(0, 1fr) auto; align-items: start; gap: 0.25rem 0.6rem; }
p { margin: 0; line-height: 1.25; }
.request { font-size: 0.9rem; font-weight: 700; color: var(--red-ink); }
.rule { grid-column: 1 / -1; font-size: 0.75rem; color: var(--faint-ink); }
button { grid-area: 1 / 2; background: var(--dark-paper); }

/* In a window that's wide and low, the words go beside it. */
@media (orientation: landscape) and (height < 720px) {
  .whole-diagram { flex-direction: row; width: 38rem; }
  .whole-diagram :global(.schematic) { min-width: 0; }
  .brief { display: flex; flex: 0 0 min(11rem, 35%); flex-direction: column; gap: 0.5rem; }
}
