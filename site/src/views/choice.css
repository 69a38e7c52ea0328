.choice {
  display: grid;
  gap: 0.2rem;
  justify-content: stretch;
  width: 100%;
  padding: 0.5rem 0.75rem;
  border: 1.5px solid #e2cfb0;
  border-radius: var(--radius);
  background: #fff;
  box-shadow: 0 2px 0 #e2cfb0;
  text-align: start;
  white-space: normal;
  cursor: pointer;
}

.choice:hover:enabled { border-color: var(--primary); background: #fffaf0; }
.words { font-weight: 600; line-height: 1.25; }
.facts { display: flex; flex-wrap: wrap; gap: 0.15rem 0.7rem; color: var(--faded); font-size: 0.78rem; }
.fact small { padding: 0 0.35rem; border-radius: 0.3rem; background: #f3e4c8; color: var(--ink); font-size: inherit; }
.fact em { color: var(--bear); }
