.introduction { display: flex; align-items: center; gap: 0.75rem; padding-inline-end: 1.5rem; }
.introduction .portrait { width: 4.2rem; height: 4.2rem; }
.soft { color: var(--actor); }
.sharp { color: var(--bear); }
.lie s { color: var(--ink); text-decoration-color: var(--bear); }

.tag {
  padding: 0.1rem 0.5rem;
  border-radius: 1rem;
  background: #efe3cd;
  font: 700 0.72rem var(--font-sans);
  letter-spacing: 0;
  vertical-align: 0.25em;
  white-space: nowrap;
}

.tag.judge { background: var(--gold); }
.tag.uneasy { background: #ffd3bd; }
.tag.frightened { background: var(--bear); color: #fff; }
.tag:is(.curious, .unafraid, .friend) { background: #ffcfe0; }

.confession {
  display: grid;
  gap: 0;
  justify-content: stretch;
  padding: 0.35rem 0.75rem;
  border: 1.5px dashed #d98aa9;
  border-radius: var(--radius);
  color: var(--primary-text);
  text-align: start;
  white-space: normal;
  cursor: pointer;
}

.confession:hover { background: #ffe9f0; }
