.outage-form { --primary: #7c55e6; --ring: #7c55e6; gap: 0.5rem; padding-block: 0.9rem 0.6rem }
header { display: flex; align-items: baseline; justify-content: space-between }
header p { margin: 0; font-weight: 600 }
output { color: var(--muted-foreground); font-size: 0.86rem; font-variant-numeric: tabular-nums }

.inject { border-color: transparent; background: #6d43dd; color: white }
.inject:hover { background: #5b32c9 }

.outages { display: flex; flex-wrap: wrap; gap: 0.3rem; margin: 0; padding: 0; outline: none }

.outages li {
  display: flex;
  align-items: center;
  margin: 0;
  padding-inline-start: 0.6rem;
  border-radius: var(--radius);
  background: color-mix(in srgb, var(--outage) 20%, transparent);
  font-size: 0.82rem;
}

/* The last line keeps its room, so that the policy's sliders don't move as it comes and goes. */
.outage-effect { display: grid; grid-template-rows: auto auto 1lh; gap: 0.2rem; font-size: 0.8rem }
.outage-effect p { margin: 0 }
.outage-effect dl { display: grid; grid-template-columns: repeat(3, 1fr); gap: 0; margin: 0 }
.outage-effect dd { margin: 0; font-size: 1rem; font-weight: 600; font-variant-numeric: tabular-nums }

.strip { display: grid; grid-auto-flow: column; grid-auto-columns: minmax(0, 1fr) }

.strip button {
  min-width: 0;
  margin: 2px 1px;
  padding: 0.25rem 0;
  border-radius: 5px;
  background: #ffffff10;
  color: var(--muted-foreground);
  font-size: 0.72rem;
  text-align: center;
  outline-offset: -2px;
}

.strip button:hover { background: #ffffff30; color: white }
.strip button[aria-pressed="true"] { background: #6d43dd; color: white }
