.desk { --pin-room: 1.35rem; display: grid; grid-template-columns: minmax(0, 1fr); gap: .5rem }
.stack { --gap: 1rem }

.overview { display: grid; grid-template-columns: 21rem minmax(0, 1fr); gap: 2rem; align-items: start }

/* In one column, the progress table goes after the comments. */
@media (max-width: 56rem), print {
  .overview { grid-template-columns: minmax(0, 1fr) }
  .overview aside { display: contents }
  .overview :global(.progress) { order: 1 }
}
