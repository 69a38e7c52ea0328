.save-warning {
  position: fixed;
  z-index: 10;
  inset: auto 1rem 1rem;
  display: flex;
  align-items: center;
  gap: 0.9rem;
  width: fit-content;
  margin: auto;
  padding: 0.75rem 1rem;
  border-radius: var(--radius);
  background: #17171a;
  color: #fff;
}

.save-warning > button { flex: none; color: inherit; text-decoration: underline; }
