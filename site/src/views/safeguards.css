hgroup p { font-size: 0.86rem }
ul, li, dl, dd, .harms p { margin: 0; padding: 0; list-style: none }

.harms { display: flex; flex-wrap: wrap; gap: 0.5rem }

.harms li {
  display: grid;
  flex: 1 1 8rem;
  align-content: start;
  gap: 0.4rem;
  padding: 0.7rem 0.3rem 0.7rem 0.7rem;
  border-radius: 10px;
  background: var(--muted);
}

.harms button, .harms p {
  justify-self: start;
  font-size: 0.78rem;
  text-align: start;
  white-space: normal;
}

.harms h3 { font-size: 0.82rem; white-space: nowrap }

dl { display: grid; grid-template-columns: 2fr 3fr }
dt { color: var(--muted-foreground); font-size: 0.75rem }

dd {
  color: var(--destructive);
  font-size: 1.5rem;
  font-weight: 650;
  line-height: 1.1;
  font-variant-numeric: tabular-nums;
}

dd.safe { color: var(--success) }
dd.idle { color: var(--muted-foreground) }

.spared {
  display: grid;
  gap: 0.3rem;
  padding: 0.7rem 0.9rem;
  border-radius: var(--radius);
  background: var(--destructive-soft);
}

.spared h3 { color: var(--destructive) }
