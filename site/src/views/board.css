.board { gap: 0.7rem; border-color: #1f2b38; background: #0e1722 }
.scrolls { overflow-x: auto }

.caption { display: flex; align-items: center; justify-content: space-between; gap: 0.3rem 1rem }
.caption p { margin: 0; font-size: 0.8rem }

.processor {
  flex: none;
  padding: 0.1rem 0.65rem;
  border-radius: 1rem;
  background: #3ee6a01f;
  color: #7af0bf;
}

.processor.down { background: #6d43dd; color: white }

/* The text keeps its width as the badge changes, so that the dots don't jump during playback. */
.caption .muted { max-width: calc(100% - 14rem) }

@media (max-width: 600px) {
  .caption { flex-direction: column; align-items: start }
  .caption .muted { max-width: none }
}
