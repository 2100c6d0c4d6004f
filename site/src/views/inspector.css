#inspector {
  position: sticky;
  top: 96px;
  align-self: start;
  gap: 12px;
  border-color: var(--ring);
  font-size: 0.85rem;
  overflow-wrap: anywhere;
}

header { display: flex; align-items: start; justify-content: space-between; gap: 8px }
h2 { align-self: center; outline: none; scroll-margin-top: 100px }

/* With one column, the panel would be out of sight of the rule that was picked. */
@media screen and (max-width: 900px) {
  /* The page makes room at its end, so that all of it can be scrolled clear of the panel. */
  :global(main:has(#inspector)) {
    --inspector-height: 46dvh;
    padding-bottom: calc(var(--inspector-height) + 12px);
  }

  #inspector {
    position: fixed;
    inset: auto 0 0;
    z-index: 6;
    max-height: var(--inspector-height);
    overflow-y: auto;
    border-radius: 14px 14px 0 0;
    box-shadow: 0 -6px 24px rgb(0 0 0 / 0.25);
  }
}
