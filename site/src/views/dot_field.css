.dots { display: block; width: 100% }
.dots path { stroke: var(--stage); stroke-width: 8; stroke-linecap: round }
.today { fill: #ffffff1c }
.dots circle { fill: none; stroke: white; stroke-width: 2.5 }

.field { position: relative }
.pointing { cursor: pointer }

.name-tag {
  position: absolute;
  display: grid;
  margin: 0;
  padding: 0.35rem 0.6rem;
  border: 1px solid #ffffff30;
  border-radius: var(--radius);
  background: #1b2836;
  font-size: 0.8rem;
  white-space: nowrap;
  pointer-events: none;
  translate: var(--across, 10px) var(--down, 10px);
}

.leftward { --across: calc(-100% - 10px) }
.upward { --down: calc(-100% - 10px) }

.legend {
  display: grid;
  grid-template-columns: repeat(auto-fill, minmax(max(9rem, 17%), 1fr));
  gap: 0.2rem 1.6rem;
  margin: 0;
  padding: 0;
  font-size: 0.8rem;
}

.legend li {
  display: flex;
  justify-content: space-between;
  margin: 0;
  color: var(--muted-foreground);
}

.legend b { color: var(--foreground); font-variant-numeric: tabular-nums }
