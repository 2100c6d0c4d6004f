header {
  display: flex;
  flex-wrap: wrap;
  align-items: center;
  justify-content: space-between;
  gap: 8px 24px;
}

hgroup p { margin: 0; color: var(--muted-foreground) }
.row { --gap: 4px }
select { width: auto; max-width: 14em; text-overflow: ellipsis }
