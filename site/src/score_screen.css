.stack { --gap: 1rem }

.summary {
  display: grid;
  flex: 1;
  grid-template-columns: 1fr 1.6fr 1.4fr;
  gap: .25rem 1.5rem;
  align-items: center;
  padding-block: .25rem;
  overflow-wrap: anywhere;
}

.summary p, .summary h3 { margin: 0 }
.summary h3 { font: 600 1.1rem var(--font-heading) }
.summary .muted { font-size: .875rem }

@media (max-width: 44rem) { .summary { grid-template-columns: 1fr } }
