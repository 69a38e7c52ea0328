h3 { margin-top: 0.6rem; color: var(--primary-text); font: italic 700 1.2rem var(--font-heading); }
small { color: var(--faded); font: 0.8rem var(--font-sans); }
.story { display: grid; gap: 0.35rem; margin: 0; padding-inline-start: 1.1rem; font: 1.02rem/1.3 var(--font-heading); }
mark { padding: 0 0.4rem; border-radius: 0.4rem; background: #ffe9a8; color: var(--ink); font: 600 0.75rem var(--font-sans); }
