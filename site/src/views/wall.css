.wall { display: flex; gap: 12px; padding: 0 2px }

/* A block is as wide as its squares, or as its caption if that's wider. */
figure { display: flex; flex-basis: 0; flex-direction: column; min-width: min-content; margin: 0 }
svg { display: block; width: 100% }

/* The longest block sets the height, so one that's widened for its caption keeps its scale. */
figure:not(.longest) svg { flex: 1; contain: size }

path { fill: var(--tone) }
.dim { opacity: 0.2 }

figcaption { display: flex; justify-content: space-between; gap: 12px; margin-top: 2px }
figure:not(:last-child) figcaption { justify-content: start }
figcaption > :first-child { white-space: nowrap }
b { color: var(--foreground) }

@media (max-width: 700px) {
  figcaption.hint { font-size: min(0.66rem, 2.8vw); line-height: 1.2 }
}
