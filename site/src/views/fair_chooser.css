.evenings { display: grid; grid-template-columns: repeat(3, 1fr); gap: 0.5rem; }
.evenings button { flex-direction: column; gap: 0.1rem; height: auto; padding: 0.8rem 0.2rem; }
.evenings [aria-pressed="true"] { background: #ffd966; box-shadow: inset 0 0 0 2px var(--ink); }
.evenings strong { font: 700 1.1rem var(--font-heading); }
.numbering { display: grid; grid-template-columns: minmax(0, 1fr) auto; align-items: end; gap: 0.5rem; }
.start-over { margin-inline-end: auto; }
