.drawer { width: min(32rem, 100vw); max-width: none; background: var(--paper); color: var(--ink); }
.roomy { width: min(52rem, 100vw); }
.contents { display: grid; grid-template-columns: minmax(0, 1fr); gap: 0.6rem; }
.top { display: flex; align-items: center; justify-content: space-between; }
