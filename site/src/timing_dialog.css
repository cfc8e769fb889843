.take-fields { display: grid; gap: .75rem }
.take-fields h3 { margin: 0 }
.named { padding: .75rem; border: 1px solid var(--border); border-radius: var(--radius) }

.landmarks {
  display: grid;
  grid-template-columns: auto repeat(3, minmax(0, 1fr)) 2rem;
  gap: .5rem;
  align-items: baseline;
}

.landmarks input { width: 100% }
.landmarks button { align-self: start }
.name { padding-inline-end: .5rem; font-weight: 500 }
