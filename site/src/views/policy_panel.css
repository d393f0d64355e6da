.policy { gap: 0.7rem; padding-block: 0.9rem }
header { display: flex; align-items: center; justify-content: space-between }
p { margin: 0; font-size: 0.8rem }

.earnings { padding: 0.6rem 0.8rem; border-radius: var(--radius); background: var(--selected) }

.earnings p:has(strong) {
  display: flex;
  flex-wrap: wrap;
  align-items: center;
  justify-content: space-between;
}

.earnings strong {
  font-size: 1.5rem;
  line-height: 1.3;
  letter-spacing: -0.02em;
  font-variant-numeric: tabular-nums;
}

label { font-size: 0.86rem }

.knob {
  display: grid;
  grid-template-columns: auto 1fr auto;
  align-items: center;
  white-space: nowrap;
  font-size: 0.86rem;
}

.knob input {
  position: relative;
  grid-column: 1 / -1;
  width: 100%;
  height: 1rem;
  min-height: 0;
  margin: 0;
}

/* A gain always has room beside its switch, so that no slider moves when one appears. */
.toggle { display: grid; grid-template-columns: 1fr 4rem; align-items: center }
.toggle > :global(small) { justify-self: end; margin: 0 }

.weekdays-only, .final-notice { display: grid; gap: 0.2rem }

.last-call { display: grid; gap: inherit; padding-top: 0.7rem; border-top: 1px solid var(--border) }

.small-print { font-size: 0.75rem }
