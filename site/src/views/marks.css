.bar { display: flex; height: var(--bar-height, 10px) }
.bar > span { background: var(--tone) }

/* A single case still has to show. */
.bar > .some { min-width: 2px }

@media (prefers-reduced-motion: no-preference) {
  .bar > span { transition: width 0.3s }
}

.key {
  display: flex;
  flex-wrap: wrap;
  gap: 2px 12px;
  margin: 0;
  padding: 0;
  color: var(--muted-foreground);
  font-size: 0.75rem;
  list-style: none;
}

.key li { margin: 0 }

.swatch {
  display: inline-block;
  width: 9px;
  height: 9px;
  margin-right: 5px;
  border-radius: 2px;
  background: var(--tone);
}
