.alert { display: flex; align-items: start; justify-content: space-between; gap: 12px }
.warning:not(:has(ul)) { align-items: center }
button { flex: none }
ul { margin: 4px 0 0; padding: 0; list-style: none }
li { margin: 0; overflow-wrap: anywhere }
