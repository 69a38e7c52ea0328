h3 { margin-top: 0.5rem; color: var(--primary-text); font: italic 700 1.2rem var(--font-heading); }
.actor { color: var(--actor); }
.neighbor { color: var(--neighbor); }
.hunch { color: var(--hunch); }
.bear { color: var(--bear); }
