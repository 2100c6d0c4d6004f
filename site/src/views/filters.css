.filter {
  gap: 4px;
  max-width: 100%;
  height: auto;
  min-height: 24px;
  padding: 0 6px 0 10px;
  border: 0;
  border-radius: 12px;
  background: var(--selected);
  box-shadow: none;
  color: var(--primary-text);
  font-size: 0.78rem;
  white-space: normal;
  overflow-wrap: anywhere;
}

/* It follows all of the chips, including one that's drawn after these. */
.out-of-view { order: 1; color: var(--foreground) }
