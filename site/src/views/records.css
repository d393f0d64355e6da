.records { padding-top: 0.5rem }

/* The page doesn't jump when a search leaves only a few rows. */
.report { min-height: 25rem; padding: 0 }
.report :global(.row-link) { color: var(--primary-text); font-weight: 600 }

/* All four tabs fit across a phone. */
@media (max-width: 600px) {
  .records :global([role="tablist"]) { gap: 0.75rem }
}
