.aims { display: grid; gap: 0.8rem; margin: 0.4rem 0; padding: 0; list-style: none; }
.aims li { display: flex; gap: 0.7rem; font-size: 0.92rem; line-height: 1.35; }
.aims b { display: block; font-size: 1rem; }
.aims :global(svg) { flex: none; width: 1.5rem; height: 1.5rem; color: var(--primary-text); }

.rumor { padding-inline-start: 0.7rem; border-inline-start: 3px solid #d3a558; font: 1.05rem/1.3 var(--font-heading); }

/* The padding at the end leaves room for the panel's Step away button. */
.overheard { display: grid; gap: 0.25rem; padding: 0 1.5rem 0.6rem 0; border-bottom: 1px solid #e2cfb0; }
.overheard .rumor { font-size: 0.92rem; line-height: 1.25; }
.fright { color: var(--bear); font-size: 0.85rem; font-weight: 600; line-height: 1.25; }

.prompt {
  display: flex;
  align-items: center;
  gap: 0.5rem;
  padding: 0.6rem 0.75rem;
  border-radius: var(--radius);
  background: #ffe9a8;
  font-size: 0.9rem;
  font-weight: 600;
}
