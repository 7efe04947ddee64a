.finale {
  position: absolute;
  inset: 0 0 auto;
  display: grid;
  place-items: start center;
  min-height: 20%;
  padding: 0.6rem;
  overflow: clip visible;
  pointer-events: none;
}

.verdict {
  position: relative;
  display: grid;
  grid-template-columns: auto auto;
  align-items: baseline;
  justify-content: center;
  column-gap: 0.7rem;
  padding: 0.4rem 1.1rem;
  border-radius: 12px;
  background: #14112ad0;
  color: var(--paper);
  text-align: center;
  pointer-events: auto;
  touch-action: none;
}

h2, .stars { font: 700 clamp(1.1rem, 3.4cqw, 1.9rem) var(--font-heading); }
h2, p { margin: 0; }
.stars { color: #ffd966; }
p:last-child { grid-column: 1 / -1; font-size: 0.85rem; }
.burst { position: absolute; width: 15cqw; translate: -50% -50%; }

@media (prefers-reduced-motion: no-preference) {
  .burst { animation: burst 2.2s ease-out infinite; }
}

@keyframes burst {
  from { scale: 0; }
  55% { opacity: 1; }
  to { scale: 1.1; opacity: 0; }
}
