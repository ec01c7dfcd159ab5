a.course { color: var(--primary-text); font-weight: 600; }
