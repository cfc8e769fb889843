.stack { --gap: 1rem }
.rehearsal { position: relative }
.rehearsal a { color: inherit; font: 600 1.15rem var(--font-heading); text-decoration: none; overflow-wrap: anywhere }
.rehearsal:hover a { color: var(--primary-text) }

/* The link covers its whole row. */
.rehearsal a::after { content: ""; position: absolute; inset: 0 }
