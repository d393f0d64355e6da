.drawer { width: min(31rem, 100vw); max-width: none }
.timeline { display: grid; gap: 1.1rem }
header { display: flex; align-items: start; justify-content: space-between }
h2 { font-size: 1.4rem }
ol, li, dl, dd, p { margin: 0; padding: 0; list-style: none }
ol:empty { display: none }

.standing {
  display: flex;
  justify-content: space-between;
  gap: 1rem;
  padding: 0.7rem 0.9rem;
  border-radius: var(--radius);
  background: var(--secondary);
}

dt { color: var(--muted-foreground); font-size: 0.8rem }
dd { font-weight: 600 }

.days { display: grid; grid-template-columns: repeat(auto-fill, minmax(2.6rem, 1fr)); gap: 3px }

.days li {
  display: grid;
  align-content: start;
  min-height: 2.7rem;
  padding-top: 0.2rem;
  border-top: 4px solid var(--stage);
  border-radius: 4px;
  background: var(--secondary);
  line-height: 1.2;
  text-align: center;
}

.days small { font-size: 0.66rem }
.days .noticed { background: var(--foreground); color: var(--background); font-weight: 600 }
.days .down { background: #6d43dd; color: white }
.days .down small { color: inherit }
.days .ahead { opacity: 0.55 }

.lines li { display: grid; grid-template-columns: 4.2rem 1fr }
.when { color: var(--muted-foreground); font-size: 0.82rem; line-height: 1.7 }

.lines div {
  position: relative;
  padding: 0 0 0.9rem 1.1rem;
  border-inline-start: 2px solid var(--border);
}

.lines li:last-child div { padding-bottom: 0; border-color: transparent }
.lines p { color: var(--muted-foreground) }

.lines div::before {
  content: "";
  position: absolute;
  inset: 4px auto auto -7px;
  box-sizing: border-box;
  width: 12px;
  height: 12px;
  border: 2px solid var(--stage);
  border-radius: 50%;
  background: var(--stage);
}

.later div { border-inline-start-style: dotted }
.later div::before { background: var(--popover) }
