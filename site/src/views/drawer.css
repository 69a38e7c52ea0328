.drawer { width: min(32rem, 100vw); max-width: none; background: var(--paper); color: var(--ink); }
.contents { display: grid; gap: 0.6rem; }
.top { display: flex; align-items: center; justify-content: space-between; }
