.wall { display: flex; gap: 10px; padding: 0 2px }

figure { flex-basis: 0; min-width: 0; margin: 0 }
svg { display: block; width: 100% }
path { fill: var(--tone) }
.dim { opacity: 0.2 }

figcaption { display: flex; justify-content: space-between; gap: 12px; margin-top: 2px }
b { color: var(--foreground) }

@media (max-width: 700px) {
  figcaption.hint { font-size: 0.66rem; line-height: 1.2 }
}
