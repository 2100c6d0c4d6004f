fieldset { display: grid; gap: 4px; min-width: 0; margin: 0; padding: 0; border: 0 }
legend { margin: 0 0 2px; padding: 0 }

/* Short names line up in two columns, and a long one takes a row to itself. */
.types { display: flex; flex-wrap: wrap; gap: 0 4px }

.type { min-width: calc(50% - 2px) }
.type:has(.hint) { width: 100% }
.type .hint { margin: -3px 0 2px 22px }

label {
  display: flex;
  align-items: start;
  gap: 6px;
  padding: 4px 0;
  font-size: 0.85rem;
  font-weight: normal;
  line-height: 16px;
  overflow-wrap: anywhere;
}

input { flex: none; margin: 0 }
