.unsent-list { display: grid; gap: .5rem; padding: 0; list-style: none }

.unsent {
  display: grid;
  grid-template-columns: minmax(0, 1fr) auto;
  gap: .5rem 1rem;
  align-items: baseline;
  margin: 0;
  padding: .625rem .75rem;
  border: 1px dashed var(--stave);
  border-radius: var(--radius);
}

.said { margin: 0; white-space: pre-line; overflow-wrap: anywhere }
.problem { grid-column: 1 / 3 }
