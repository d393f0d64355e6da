.dots { display: block; width: 100% }
.dots path { stroke: var(--stage); stroke-width: 8; stroke-linecap: round }
.today { fill: #ffffff1c }

.legend {
  display: grid;
  grid-template-columns: repeat(auto-fill, minmax(max(9rem, 17%), 1fr));
  gap: 0.2rem 1.6rem;
  margin: 0;
  padding: 0;
  font-size: 0.8rem;
}

.legend li { display: flex; justify-content: space-between; margin: 0; color: var(--muted-foreground) }
.legend b { color: var(--foreground); font-variant-numeric: tabular-nums }
