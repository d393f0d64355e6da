@import "stet/look";

@palette { color: #0f766e; gray: cool }

:root { --background: var(--card); --radius: 8px; --font-size: 14px }
html { scroll-padding-top: 9rem }
html, body { background: var(--sidebar) }
h2 { margin: 0; font-size: 1.05rem }
h3 { margin: 0; font-size: 0.9rem }

.panel {
  display: grid;
  grid-template-columns: minmax(0, 1fr);
  gap: 0.9rem;
  padding: 1.1rem 1.25rem;
  border: 1px solid var(--border);
  border-radius: 14px;
  background: var(--card);
}

/* A stage has the same color wherever it's drawn. The board is dark even on a light page, so a
   stage's two shades are seen side by side, and have to read as one color. */
:root { --outage: #9b7bf5 }
.stage-paid { --stage: light-dark(#9fbfb8, #31605c) }
.stage-recovered { --stage: light-dark(#12a36b, #3ee6a0) }
.stage-short_of_funds { --stage: light-dark(#e0a410, #ffcf4a) }
.stage-bank_hold { --stage: #9c6b3f }
.stage-expired_card { --stage: light-dark(#ec7424, #ff9142) }
.stage-closed_card { --stage: light-dark(#d955b4, #ff9be0) }
.stage-unknown { --stage: light-dark(#1f93e0, #4cc3ff) }
.stage-held { --stage: var(--outage) }
.stage-canceled { --stage: light-dark(#d92f45, #f5384f) }
.stage-upcoming { --stage: light-dark(#cfd5dc, #28323e) }

rect.outage { fill: var(--outage); opacity: 0.16 }

@media (max-width: 600px) {
  .panel { padding: 0.9rem }
}
