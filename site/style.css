@import "stet/look";

@palette { color: #3d4fc4; gray: cool }

:root {
  --font-size: 14px;
  --radius: 8px;
  --background: var(--card);

  /* Blue, violet and gray say what a case is. Amber, red and green say what happens to it. */
  --fraud: light-dark(#3446b8, #8c9bff);
  --fraud-medium: light-dark(#7484e4, #5c6bd0);
  --fraud-faint: light-dark(#bcc5f6, #39437f);
  --unreviewed: light-dark(#b07ad6, #b487d9);
  --false-alarm: light-dark(#b7bcc8, #565c6c);
  --later: light-dark(#eba117, #f2b744);
  --missed: light-dark(#dc2f3c, #ff6670);
  --saved: light-dark(#1d9a6c, #41c795);
}

html, body { background: var(--sidebar) }

main {
  display: grid;
  grid-template-columns: minmax(0, 1fr);
  gap: 12px;
  max-width: 1560px;
  margin: 0 auto;
  padding: 16px 16px 40px;
}

h1 { font-size: 1.6rem; letter-spacing: -0.02em }
h2 { font-size: 1.05rem }
h3 { font-size: 0.9rem }

/* A team's names can be long, and needn't have spaces. */
h1, h2, h3, p { margin: 0; overflow-wrap: anywhere }

.panel {
  display: grid;
  grid-template-columns: minmax(0, 1fr);
  align-content: start;
  gap: 10px;
  padding: 14px 16px;
  border: 1px solid var(--border);
  border-radius: 12px;
  background: var(--card);
}

.hint { color: var(--muted-foreground); font-size: 0.8rem; line-height: 1.4 }

/* A swatch, a bar or a square takes its color from one of these. */
.tone-fraud { --tone: var(--fraud) }
.tone-first { --tone: var(--fraud-medium) }
.tone-backed-up { --tone: var(--fraud-faint) }
.tone-unreviewed { --tone: var(--unreviewed) }
.tone-false-alarm { --tone: var(--false-alarm) }
.tone-later { --tone: var(--later) }
.tone-missed { --tone: var(--missed) }
.tone-saved { --tone: var(--saved) }
.tone-one-rule { --tone: var(--input) }
.tone-both-rules { --tone: var(--foreground) }
.tone-other-rule { --tone: var(--border) }
