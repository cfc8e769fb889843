.times { display: grid; grid-template-columns: repeat(2, minmax(0, 1fr)); gap: .75rem; align-items: start }
.naming { display: grid; gap: .375rem }

.preview {
  display: grid;
  align-content: center;
  min-height: 5rem;
  padding: .5rem .75rem;
  border-radius: var(--radius);
  background: var(--muted);
}

.preview strong { font: 700 1.1rem var(--font-heading) }
