.unsafe {
  display: grid;
  justify-items: start;
  gap: 6px;
  padding: 10px 12px;
  border: 1px solid color-mix(in oklab, var(--missed) 45%, transparent);
  border-radius: 10px;
  background: var(--destructive-soft);
  font-size: 0.85rem;
  line-height: 1.35;
}

.row { --gap: 6px }
h3 { color: var(--destructive) }
button { border: 1px solid var(--input); background: var(--card) }
