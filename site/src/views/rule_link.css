.rule-link { display: inline; width: auto; min-height: 0; padding: 0; text-align: left }
.rule-link:hover { color: var(--primary-text); text-decoration: underline }
