.notebook {
  position: relative;
  display: flex;
  flex-direction: column;
  gap: 1rem;
  height: 100%;
  padding: 1rem 1.1rem 0;
  overflow-y: auto;
  color: var(--ink);
  background:
    linear-gradient(#3d7fd114 1px, transparent 0) 0 0 / 16px 16px local,
    linear-gradient(90deg, #3d7fd114 1px, transparent 0) 0 0 / 16px 16px local,
    var(--paper);
}

header { display: flex; flex-wrap: wrap; align-items: center; gap: 0.4rem; }
header button { background: var(--dark-paper); }
h1 { flex: 1 0 100%; margin: 0; font-size: 1.1rem; line-height: 1.1; }
h1 span { display: block; font-size: 2rem; color: var(--red-ink); }
h2 { margin: 0 0 0.4rem; border-bottom: 2px solid; font: 700 1.15rem var(--font-heading); }
ul { margin: 0; padding: 0; list-style: none; }
li { margin: 0; }

.jobs button { display: flex; justify-content: start; gap: 0.5rem; width: 100%; padding: 0.2rem 0; }
.jobs button:hover { color: var(--red-ink); }
.to-come { display: flex; align-items: center; gap: 0.5rem; padding: 0.2rem 0; color: var(--faint-ink); }
.done { color: #2c7048; }
.done span { text-decoration: line-through; }
.caption { margin: 0.3rem 0 0; font-size: 0.8rem; color: var(--faint-ink); }

.tally {
  display: flex;
  flex-wrap: wrap;
  justify-content: space-between;
  column-gap: 0.5rem;
  margin-top: auto;
  padding: 0.6rem 0;
  border-top: 2px solid;
  font-size: 0.85rem;
  font-weight: 600;
}

@media (width < 720px) {
  .notebook { gap: 0.6rem; padding-top: 0.5rem; }
  h1 { flex-basis: auto; font-size: 1rem; }
  h1 span { display: inline; font-size: inherit; }
  section:has(.jobs), .tally { order: 1; }
}

@media (width < 640px) and (orientation: landscape) {
  .notebook { padding-inline: 0.6rem; }
}
