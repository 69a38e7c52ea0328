.toolbar { display: flex; gap: 0.3rem; margin-inline-start: 0.75rem; }
.toolbar > button { background: #ffffff1a; color: var(--paper); }
.toolbar > button:hover:enabled { background: #ffffff38; }
.toolbar > button:focus-visible { outline: 2px solid var(--gold); }

@media (width < 600px) {
  .toolbar { gap: 0.15rem; margin: 0; }
  .toolbar > button { width: 2.3rem; min-width: 0; padding: 0; }
}
