.notice-counts { display: flex; flex-wrap: wrap; gap: 0.5rem 2rem; margin: 0 0 0.75rem }
dt { color: var(--muted-foreground); font-size: 0.8rem }
dd { margin: 0; font-size: 1.3rem; font-weight: 650; font-variant-numeric: tabular-nums }

.pager { margin-top: 0.75rem }
