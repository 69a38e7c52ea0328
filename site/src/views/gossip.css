.rumor { padding-inline-start: 0.7rem; border-inline-start: 3px solid #d3a558; font: 1.05rem/1.3 var(--font-heading); }

/* The padding at the end leaves room for the panel's Step away button. */
.overheard { display: grid; gap: 0.25rem; padding: 0 1.5rem 0.6rem 0; border-bottom: 1px solid #e2cfb0; }
.overheard .rumor { font-size: 0.92rem; line-height: 1.25; }
.fright { color: var(--bear); font-size: 0.85rem; font-weight: 600; line-height: 1.25; }
