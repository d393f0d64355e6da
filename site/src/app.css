.console {
  display: grid;
  grid-template-columns: 19.5rem minmax(0, 1fr);
  align-items: start;
  gap: 1rem;
  max-width: 100rem;
  margin-inline: auto;
  padding: 1rem;
}

aside, main { display: grid; grid-template-columns: minmax(0, 1fr); gap: 0.8rem }

/* In a short window, the sidebar scrolls until its foot is 1rem above the window's, and only then
   sticks. CSS can't read its height for that, so it's measured by hand: about 86rem with an outage,
   its effect and the note under Final notice, and 2rem more to spare. If the sidebar outgrows this,
   a test in app.tests fails. */
aside {
  --sidebar-height: 88rem;
  position: sticky;
  top: min(1rem, 100vh - var(--sidebar-height) - 1rem);
}

hgroup { padding-inline: 0.3rem }
h1 { font-size: 1.4rem; letter-spacing: -0.025em }
hgroup p { font-size: 0.86rem }

@media (max-width: 1040px) {
  .console { grid-template-columns: minmax(0, 1fr); gap: 0.8rem; padding: 0.7rem }

  /* In one column, the charts come before the long list of sliders. */
  aside, main { display: contents }
  .console :global(.policy) { order: 1 }
  .console :global(.records) { order: 2 }
}
