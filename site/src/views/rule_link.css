.rule-link {
  display: inline;
  width: auto;
  min-height: 0;
  padding: 0;
  text-align: left;
  white-space: normal;
  overflow-wrap: anywhere;
  flex-shrink: 1;
}

.rule-link:hover { color: var(--primary-text); text-decoration: underline }
