.failure {
  display: grid;
  justify-items: start;
  padding-inline-start: 0.6rem;
  border-inline-start: 3px solid var(--stage);
}

.failure small { color: var(--muted-foreground); font-weight: 400 }

.share {
  display: grid;
  grid-template-columns: minmax(5rem, 1fr) 2.6rem;
  align-items: center;
  text-align: end;
}

.bar {
  display: flex;
  overflow: hidden;
  height: 0.55rem;
  border-radius: 1rem;
  background: var(--accent);
}

.bar i { background: var(--stage) }

.pager { margin-top: 0.75rem }
