.friends { display: grid; grid-template-columns: repeat(7, minmax(0, 1fr)); gap: 0.3rem; margin: 0 0 0.4rem; padding: 0; list-style: none; }
.friends li { display: grid; grid-template-columns: minmax(0, 1fr); align-content: start; justify-items: center; gap: 0.25rem; color: var(--faded); font-size: clamp(0.65rem, 3vw, 0.85rem); line-height: 1.1; }
.friends .portrait { width: 100%; max-width: 4rem; filter: grayscale(1); opacity: 0.45; }
.friends .befriended { color: var(--ink); }
.befriended .portrait { outline: 2px solid #d3a020; filter: none; opacity: 1; }
.befriended b { color: var(--primary-text); }

form { display: flex; flex-flow: row nowrap; align-items: center; gap: 0.5rem; }
input { width: 7rem; min-width: 0; }

.entries :global(tr) { --row-background: var(--paper); }
.entries { max-height: max(16rem, 100dvh - 23rem); }
