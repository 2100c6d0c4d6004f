.scoreboard {
  position: sticky;
  top: 0;
  z-index: 5;
  display: grid;
  grid-template-columns: repeat(5, minmax(0, 1fr));
  gap: 0;
  margin: 0;
  border: 1px solid var(--border);
  border-radius: 12px;
  background: var(--card);
  box-shadow: 0 4px 14px -8px rgb(20 25 60 / 0.25);
}

.scoreboard > div { padding: 9px 16px }
.scoreboard > div + div { border-left: 1px solid var(--border) }

dt, dd { margin: 0; color: var(--muted-foreground); font-size: 0.8rem }
dt { color: var(--foreground); font-weight: 600 }
.detail { overflow-wrap: anywhere }
.detail .status { font-size: inherit; vertical-align: top }

strong {
  color: var(--foreground);
  font-size: 1.65rem;
  line-height: 1.15;
  font-variant-numeric: tabular-nums;
}

strong.tone-missed { color: var(--destructive) }
strong.tone-later { color: var(--warning) }
strong.tone-saved { color: var(--success) }

/* A phone has room for just the figures, if they're to stay in view. */
@media (max-width: 700px) {
  .scoreboard > div {
    display: grid;
    grid-row: span 3;
    grid-template-rows: subgrid;
    padding: 6px 2px 6px 4px;
  }
  dt, dd { font-size: 0.62rem; line-height: 1.2 }
  strong { display: block; font-size: 1.2rem }
  .out-of { display: none }
  .detail { min-height: 2.4em }
  .detail .status { display: inline; white-space: normal }
  .detail .status::before, dt :global(.swatch) { display: none }
}
