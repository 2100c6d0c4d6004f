.bar { display: flex; height: var(--bar-height, 10px) }
.bar > span { background: var(--tone) }

/* A single case still has to show. */
.bar > .some { min-width: 2px }

@media (prefers-reduced-motion: no-preference) {
  .bar > span { transition: width 0.3s }
}

.key {
  display: flex;
  flex-wrap: wrap;
  gap: 2px 12px;
  margin: 0;
  padding: 0;
  color: var(--muted-foreground);
  font-size: 0.75rem;
  list-style: none;
}

.key li { margin: 0 }

.swatch {
  display: inline-block;
  width: 9px;
  height: 9px;
  margin-right: 5px;
  border-radius: 2px;
  background: var(--tone);
}

.breakdown { display: grid; grid-template-columns: 1fr auto; gap: 1px 8px; margin: 6px 0 0 }
.breakdown dt, .breakdown dd { margin: 0; color: inherit; font-size: inherit; font-weight: inherit }
.breakdown dd { text-align: right; font-variant-numeric: tabular-nums }

.standing-unproven {
  background: color-mix(in oklab, var(--unreviewed) 25%, transparent);
  color: inherit;
}
.standing-needed { background: var(--selected); color: var(--primary-text) }
