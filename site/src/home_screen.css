.pieces {
  display: grid;
  grid-template-columns: repeat(auto-fill, minmax(min(18rem, 100%), 1fr));
  gap: 1rem;
  padding: 0;
  list-style: none;
}

.pieces li { margin: 0 }

/* The five lines along the top are a stave. */
.piece-card {
  display: flex;
  flex-direction: column;
  gap: .25rem;
  height: 100%;
  color: inherit;
  text-decoration: none;
  overflow-wrap: anywhere;
}

.piece-card::before {
  content: "";
  height: 25px;
  margin-bottom: .75rem;
  border-inline: 1px solid var(--stave);
  border-inline-end: 4px double var(--stave);
  background: repeating-linear-gradient(var(--stave) 0 1px, transparent 1px 6px);
}

.piece-card:hover { border-color: var(--primary) }
.piece-card h2 { font: 600 1.35rem var(--font-heading) }
.piece-card .muted { margin: 0 }
.roles { --gap: .375rem; margin-top: auto; padding-top: .75rem }
.invitation { border-inline-start: 4px solid var(--primary) }
