.prompt {
  display: flex;
  align-items: center;
  gap: 0.5rem;
  padding: 0.6rem 0.75rem;
  border-radius: var(--radius);
  background: #ffe9a8;
  font-size: 0.9rem;
  font-weight: 600;
}
