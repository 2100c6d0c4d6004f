#records-panel { scroll-margin-top: 100px }

.listing { display: grid; grid-template-columns: minmax(0, 1fr); gap: 10px; padding: 0 }
.picks { --gap: 6px }
.picks:not(:has(:global(.filter))) { display: none }
