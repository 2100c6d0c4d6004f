#adviser { gap: 12px; outline: none; scroll-margin-top: 110px }

h2 + .hint { margin-top: -8px }

.allowance { display: grid; gap: 4px }
.segmented { display: flex }
.segmented button { flex: 1 }

.proposal {
  display: grid;
  gap: 10px;
  padding: 12px;
  border: 1px solid color-mix(in oklab, var(--saved) 45%, transparent);
  border-radius: 10px;
  background: color-mix(in oklab, var(--saved) 7%, var(--card));
}

.proposal h3 { font-size: 1.2rem }

/* Room for two lines keeps the buttons still from one proposal to the next. */
.proposal .hint { min-height: 2.8em }
.proposal .row { --gap: 8px }
.proposal button { flex: 1 }

.finished { gap: 6px; font-size: 0.85rem }

ul, ol { display: grid; margin: 0; padding: 0; font-size: 0.85rem; list-style: none }
li { display: flex; margin: 0 }

.evidence { gap: 6px; line-height: 1.35; overflow-wrap: anywhere }
.evidence li { gap: 8px }
.evidence :global(svg) { flex: none; margin-top: 2px; color: var(--success) }

.queue-title { display: flex; align-items: baseline; justify-content: space-between }
.queue, .kept { gap: 1px; margin-top: 4px }
.queue li, .kept li { justify-content: space-between; gap: 8px; font-variant-numeric: tabular-nums }
.queue .muted, .kept .link { flex: none }
