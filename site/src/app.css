.page { max-width: 860px; margin: auto; background: none; }
h1 { color: var(--paper); }
