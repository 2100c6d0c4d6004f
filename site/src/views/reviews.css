ul { display: grid; gap: 1px; margin: 4px 0 0; padding: 0; font-size: 0.85rem; list-style: none }
li { display: flex; justify-content: space-between; gap: 8px; margin: 0 }
.link { flex: none }
