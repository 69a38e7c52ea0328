h2 { color: var(--primary-text); font-size: 1.8rem; font-style: italic; }
h3 { font-size: 1rem; }

.outcomes { display: grid; gap: 0.9rem; margin: 0.4rem 0 0.6rem; padding: 0; list-style: none; }
.outcomes li { display: flex; gap: 0.8rem; }
.outcomes p { font: 1.05rem/1.3 var(--font-heading); }

.medal {
  display: grid;
  flex: none;
  place-items: center;
  width: 2.8rem;
  height: 2.8rem;
  border: 2px dashed #c9b79c;
  border-radius: 50%;
  color: #a8957c;
  font-size: 1.3rem;
}

.achieved .medal { border: 2px solid #d3a020; background: var(--gold); color: var(--ink); }

.best { padding: 0.6rem 0.75rem; border-radius: var(--radius); background: #f3e4c8; font-size: 0.9rem; line-height: 1.35; }
