header { display: flex; flex-wrap: wrap; align-items: center; gap: 4px 12px; min-height: 26px }
header .end { margin-left: auto }

@media (max-width: 700px) {
  header { min-height: 34px }
}

/* Every heading and rule takes one slot of the same height, which is how the cords find them. */
.board {
  --slot: 24px;
  display: grid;
  grid-template-columns: auto minmax(0, 1fr) auto;
  grid-template-areas: "left cords right";
}

.stacked {
  --slot: 30px;
  grid-template-columns: auto minmax(0, 1fr);
  grid-template-areas: "left cords" "right cords";
}

.long-names { --slot: 42px; grid-template-columns: min(290px, 40%) minmax(0, 1fr) min(290px, 40%) }
.long-names.stacked { grid-template-columns: min(290px, 80%) minmax(0, 1fr) }
.long-names > div { width: auto }

.gap { position: relative; grid-area: cords }
.gap p { padding: 120px 16px; text-align: center }
.left { grid-area: left }
.right { grid-area: right }
.left, .right { display: grid; grid-auto-rows: var(--slot); align-content: start; width: 184px }

h3 {
  align-self: end;
  margin: 0 0 2px;
  color: var(--muted-foreground);
  font-size: 0.66rem;
  letter-spacing: 0.07em;
  text-transform: uppercase;
}

.jack { display: flex; align-items: center; gap: 3px }
.jack input { flex: none; margin: 0; zoom: 0.75 }

.name {
  --bar-height: 4px;
  display: grid;
  flex: 1;
  min-width: 0;
  font-size: 12.5px;
  line-height: 16px;
  white-space: nowrap;
  grid-template-columns: minmax(0, 1fr);
  gap: 0;
  min-height: 0;
  padding: 1px 4px 2px;
  border-radius: 4px;
  text-align: inherit;
}

/* A name that's too long for its slot is cut short, and its tip has the whole of it. */
.name > span:first-child { overflow: hidden; text-overflow: ellipsis }

.long-names .name > span:first-child {
  display: -webkit-box;
  -webkit-box-orient: vertical;
  -webkit-line-clamp: 2;
  white-space: normal;
  overflow-wrap: anywhere;
}

.name:hover { background: var(--secondary) }
.name[aria-pressed="true"] { background: var(--selected); font-weight: 600 }

.retired .name { opacity: 0.55 }
.retired .name > span:first-child { text-decoration: line-through }

.socket {
  z-index: 1;
  flex: none;
  width: 12px;
  height: 12px;
  margin-right: -6px;
  border: 2px solid var(--foreground);
  border-radius: 50%;
}

.socket.needed { background: var(--foreground) }
.socket.kept { border-radius: 2px; background: var(--false-alarm) }
.socket.cover { background: var(--card) }
.socket.off { border: 2px dotted var(--input); background: var(--card) }
.socket.safe { border-color: var(--saved); background: var(--saved) }
.socket.proposed { box-shadow: 0 0 0 2px var(--card), 0 0 0 4px var(--saved) }

.socket.unproven {
  border-color: var(--unreviewed);
  border-radius: 2px;
  background: var(--unreviewed);
  rotate: 45deg;
  scale: 0.9;
}

.sockets { display: flex; flex-wrap: wrap; gap: 2px 12px; margin-top: -6px; font-size: 0.75rem }
.sockets .socket { display: inline-block; width: 9px; height: 9px; margin-right: 5px }

.facing .right { text-align: right }
.facing .right .jack, .facing .right :global(.bar) { flex-direction: row-reverse }
.facing .right .socket { margin: 0 0 0 -6px }
