.panel {
  position: relative;
  display: flex;
  flex-direction: column;
  gap: 0.65rem;
  padding: 1rem 1.1rem;
  overflow-y: auto;
  border-radius: 1rem;
  background: var(--paper);
  box-shadow: 0 0.5rem 2rem #0006;
  color: var(--ink);
}

.panel > :global(*) { flex: none; animation: arrive 0.25s; }
.alert:has(~ .back) { margin-inline-end: 1.5rem; }
.back { position: absolute; top: 0.4rem; right: 0.4rem; }
