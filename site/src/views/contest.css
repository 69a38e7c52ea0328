.contest { padding-inline-start: 0.7rem; border-inline-start: 3px solid var(--primary-text); font-size: 0.92rem; line-height: 1.35; }
