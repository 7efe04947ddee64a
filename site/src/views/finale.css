.finale {
  position: absolute;
  inset: 0 0 auto;
  display: grid;
  place-items: start center;
  min-height: 20%;
  padding: min(0.6rem, 3cqh) 0.6rem;
  overflow: clip visible;
  pointer-events: none;
}

/* It covers less than half of a low street, and scrolls if its words need more. */
.verdict {
  position: relative;
  display: grid;
  grid-template-columns: auto auto;
  align-items: baseline;
  justify-content: center;
  column-gap: 0.7rem;
  max-height: 44cqh;
  padding: min(0.4rem, 3cqh) min(1.1rem, 5cqw);
  overflow-y: auto;
  scrollbar-width: thin;
  border-radius: 12px;
  background: #14112ad0;
  color: var(--paper);
  text-align: center;
  pointer-events: auto;
  touch-action: pan-y;
}

h2, .stars { font: 700 min(clamp(1.1rem, 3.4cqw, 1.9rem), 15cqh) var(--font-heading); }
h2, p { margin: 0; }
.stars { color: #ffd966; }
p:last-child { grid-column: 1 / -1; font-size: 0.85rem; }
.burst { position: absolute; width: 15cqw; translate: -50% -50%; }

@media (prefers-reduced-motion: no-preference) {
  .burst { animation: burst 2.2s ease-out infinite; }
}

@keyframes burst {
  from { scale: 0; }
  55% { opacity: 1; }
  to { scale: 1.1; opacity: 0; }
}
