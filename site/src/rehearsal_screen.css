.desk { --pin-room: 1.35rem; display: grid; gap: 1rem }
.stack { --gap: 1rem }
