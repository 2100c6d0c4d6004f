.workbench {
  display: grid;
  grid-template-columns: 290px minmax(0, 1fr);
  gap: 12px;
}

@media (max-width: 940px) {
  .workbench { grid-template-columns: minmax(0, 1fr) }
}
