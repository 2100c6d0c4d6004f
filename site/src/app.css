.workbench {
  display: grid;
  grid-template-columns: 280px minmax(0, 1fr) 290px;
  gap: 12px;
}

/* The inspector follows the scrolling within its track, so it can't slide over the charts. */
.track { display: grid; grid-template-columns: minmax(0, 1fr) }

@media (max-width: 1220px) {
  .workbench { grid-template-columns: 280px minmax(0, 1fr) }
  .workbench > :global(#charts) { grid-column: 1 / -1 }
}

/* The adviser changes height, and above the board it would move a switch from under a finger. */
@media (max-width: 900px) {
  .workbench { grid-template-columns: minmax(0, 1fr) }
  .workbench > :global(#switchboard) { order: -1 }
  .track { display: contents }
}
