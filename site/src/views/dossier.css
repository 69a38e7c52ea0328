details { padding: 0; border: 0; font-size: 0.85rem; }
summary { min-height: 0; padding: 0.15rem 0; font-weight: 600; }
.notes { display: grid; gap: 0.5rem; margin: 0.4rem 0 0; padding: 0; list-style: none; }
