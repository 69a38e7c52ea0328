.aims { display: grid; gap: 0.8rem; margin: 0.4rem 0; padding: 0; list-style: none; }
.aims li { display: flex; gap: 0.7rem; font-size: 0.92rem; line-height: 1.35; }
.aims b { display: block; font-size: 1rem; }
.aims :global(svg) { flex: none; width: 1.5rem; height: 1.5rem; color: var(--primary-text); }
