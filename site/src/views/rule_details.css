.hint { margin-top: -10px }
h3 { margin-bottom: 4px }

.partners button {
  display: flex;
  justify-content: space-between;
  width: calc(100% + 12px);
  min-height: 24px;
  margin: 0 -6px;
  padding: 0 6px;
  border-radius: 5px;
  text-align: left;
  white-space: normal;
}

.partners .muted { flex: none }
.partners button:hover { background: var(--secondary) }
