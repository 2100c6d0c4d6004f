header { display: flex; align-items: center; justify-content: space-between; gap: 8px }

.facets {
  display: grid;
  grid-template-columns: repeat(auto-fit, minmax(230px, 1fr));
  gap: 14px 32px;
}

.chart {
  display: grid;
  grid-template-columns: 94px minmax(0, 1fr) auto;
  align-content: start;
  font-size: 12.5px;
}

h3 { margin-bottom: 3px }
h3, .chart .hint, .long-labels .label { grid-column: 1 / -1 }
.long-labels .chart-row { row-gap: 0; padding-block: 3px }
.long-labels .track { grid-column: span 2 }

.chart-row {
  display: grid;
  grid-column: 1 / -1;
  grid-template-columns: subgrid;
  align-items: center;
  gap: 8px;
  min-height: 25px;
  margin: 0 -6px;
  padding: 0 6px;
  border-radius: 5px;
  font-size: inherit;
  text-align: left;
  white-space: nowrap;
}

.chart-row:hover { background: var(--secondary) }
.chart-row[aria-pressed="true"] { background: var(--selected); font-weight: 600 }
.chart:has([aria-pressed="true"]) [aria-pressed="false"] .track { opacity: 0.3 }

.label { line-height: 1.2; white-space: normal; overflow-wrap: anywhere }
.track { --bar-height: 12px; position: relative }
.tick { position: absolute; top: -3px; bottom: -3px; border-left: 2px solid var(--foreground) }
.amount { text-align: right; font-variant-numeric: tabular-nums }
