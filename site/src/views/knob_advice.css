/* The end bars are half as wide as the rest, which puts each bar over its stop on the slider. */
.gains {
  display: flex;
  grid-column: 1 / -1;
  height: 1.4rem;
  margin-block: 0.15rem -0.35rem;
  padding-inline: 8px;
}

.gains span { display: flex; flex: 2; align-items: end }
.gains span:first-child, .gains span:last-child { flex: 1 }
.gains i { flex: 1; margin-inline: 1px; border-radius: 2px 2px 0 0 }
.gains .up { min-height: 1px; background: var(--success-mark); opacity: 0.4 }

.suggestion, .flip-gain {
  padding: 0 0.4rem;
  border-radius: 1rem;
  background: var(--success-soft);
  color: var(--success);
  font-size: 0.72rem;
  font-weight: 600;
  white-space: nowrap;
}

.at-best { color: var(--muted-foreground); font-size: 0.72rem }
.suggestion:hover { text-decoration: underline }
.stale, .suggestion:disabled { opacity: 0.3; pointer-events: none }
