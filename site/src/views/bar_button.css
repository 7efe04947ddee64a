button:not(.primary) { background: #37325a; }
button:not(.primary):hover { background: #484272; }

@container (width < 46rem) {
  button { padding-inline: 0.45rem; font-size: 0.78rem; }
}
