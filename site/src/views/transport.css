.transport {
  position: sticky;
  top: 0;
  z-index: 5;
  grid-template-columns: auto minmax(0, 1fr);
  align-items: center;
  gap: 0.5rem 1.5rem;
  padding-block: 0.7rem 0.6rem;
  box-shadow: 0 6px 14px -10px #0006;
}

.controls { display: grid; gap: 0.3rem }
.date { font-size: 1.5rem; letter-spacing: -0.02em; font-variant-numeric: tabular-nums }
.buttons { display: flex; gap: 0.3rem }
.play { width: 6.4rem }

/* The browser's own slider lies unseen over the chart, and gives it dragging and the arrow keys. */
.scrubber { position: relative; border-radius: 3px }
.scrubber:has(:focus-visible) { outline: 2px solid var(--ring); outline-offset: 3px }

.scrubber input {
  position: absolute;
  inset: 0;
  width: 100%;
  height: 100%;
  margin: 0;
  border-radius: 0; /* Rounded corners would miss presses on the first and last bars. */
  appearance: none;
  opacity: 0;
  cursor: ew-resize;
}

/* A slider's stops begin half a thumb from each end, and a press on its thumb doesn't move it. So
   the thumb is just as wide as a day, which puts each stop in the middle of its own bar. */
.scrubber input::-webkit-slider-thumb { width: calc(100% / var(--days)) }
.scrubber input::-moz-range-thumb { width: calc(100% / var(--days)); border: none }

.backlog { display: block; width: 100%; height: 3.6rem }
.backlog path { stroke: var(--stage); stroke-width: 8 }
.future { fill: var(--card); opacity: 0.72 }
.now { fill: none; stroke: var(--foreground); stroke-width: 2; vector-effect: non-scaling-stroke }

.axis {
  display: flex;
  justify-content: space-between;
  margin: 0.2rem 0 0;
  color: var(--muted-foreground);
  font-size: 0.75rem;
}

@media (max-width: 600px) {
  .transport { grid-template-columns: minmax(0, 1fr) }
  .controls { display: flex; align-items: center; justify-content: space-between }
  .backlog { height: 2.2rem }
}
