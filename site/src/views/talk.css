/* Its height is steady, so that the street doesn't shift under the pointer as the words change. */
.talk {
  display: grid;
  grid-template-columns: auto minmax(0, 1fr) auto;
  align-items: center;
  gap: 0.25rem 1rem;
  min-height: 8.25rem;
  padding: 0.4rem 1.25rem;
}

/* A call's names take two more lines. */
.tall { min-height: 9.75rem; }

.portrait { width: 5rem; border-radius: 50%; background: #f2c14e; }
h2 { margin: 0; font-size: 1rem; color: #f2c14e; }
p { margin: 0; max-width: none; }
.words { font-size: 1.1rem; line-height: 1.3; color: var(--paper); }
.hint { margin-top: 0.25rem; font-size: 0.8rem; color: #b4aed0; }
.waiting, .call { font-weight: 700; color: #f2c14e; }
.bar-buttons { display: grid; gap: 0.3rem; outline: none; }

@container (width < 46rem) {
  .talk {
    grid-template: 1fr auto / auto minmax(0, 1fr);
    column-gap: 0.7rem;
    min-height: 10.75rem;
    padding: 0.4rem 0.7rem;
  }

  .tall { min-height: 12.75rem; }
  .portrait { width: 3rem; }
  .words { font-size: 0.9rem; }
  .hint { font-size: 0.7rem; line-height: 1.25; }
  .bar-buttons { display: flex; flex-wrap: wrap; justify-content: end; grid-column: 1 / -1; }
}

@media (height < 480px) {
  .talk { min-height: 8.4rem; }
  .tall { min-height: 10.4rem; }
  h2 { font-size: 0.85rem; line-height: 1.1; }

  /* With so little room either way, the words need the portrait's share. */
  @container (width < 24rem) {
    .talk { grid-template-columns: minmax(0, 1fr); }
    .portrait { display: none; }
  }
}
