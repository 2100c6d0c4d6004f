h3 { margin-bottom: 4px }

.what-if { padding: 8px 10px; border-radius: 8px; background: var(--muted) }
.what-if h3 { margin-bottom: 2px; font-size: 0.85rem }
.delays { background: var(--warning-soft) }
.loses { background: var(--destructive-soft) }
