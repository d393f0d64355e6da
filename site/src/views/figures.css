.figures { display: grid; grid-template-columns: repeat(4, 1fr); gap: 1rem; margin: 0 }
.figures > div { padding-inline-start: 0.8rem; border-inline-start: 3px solid var(--stage) }
dt { color: var(--foreground); font-weight: 500 }
dd { margin: 0; font-size: 0.82rem; font-variant-numeric: tabular-nums }
.count { font-size: 1.8rem; font-weight: 650; line-height: 1.15; letter-spacing: -0.02em }

@media (max-width: 700px) {
  .figures { grid-template-columns: 1fr 1fr }
}
