/* The dialog keeps its height as the sentence changes, so the switches stay under the pointer. */
hgroup p { min-height: 3em }

.timeline {
  display: grid;
  grid-template-columns: 12.5em minmax(0, 1fr) minmax(3.2em, auto);
  gap: 8px 10px;
  margin: 0;
  padding: 0;
  list-style: none;
}

li {
  display: grid;
  grid-column: 1 / -1;
  grid-template-columns: subgrid;
  align-items: center;
  margin: 0;
}

label { overflow-wrap: anywhere }
.track { position: relative; border-top: 2px solid var(--border) }

.moment {
  position: absolute;
  width: 12px;
  height: 12px;
  border: 2px solid var(--fraud);
  border-radius: 50%;
  background: var(--fraud);
  translate: -6px -7px;
}

.silent { color: var(--muted-foreground) }
.silent .moment { border: 2px dotted var(--input); background: var(--popover) }
.hour { text-align: right; font-variant-numeric: tabular-nums }
