.desk { --pin-room: 1.35rem; display: grid; gap: 1rem }
.stack { --gap: 1rem }

.overview { display: grid; grid-template-columns: 21rem minmax(0, 1fr); gap: 2rem; align-items: start }

@media (max-width: 56rem), print { .overview { grid-template-columns: minmax(0, 1fr) } }
