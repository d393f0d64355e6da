.records { padding-top: 0.5rem }

/* The page doesn't jump when a search leaves only a few rows. */
.report { min-height: 25rem; padding: 0 }
.report :global(.row-link) { color: var(--primary-text); font-weight: 600 }
