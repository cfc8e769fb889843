h1 { overflow-wrap: anywhere }
main > header { flex-wrap: nowrap; align-items: start }

.piece-nav { display: flex; gap: 1.5rem; border-bottom: 1px solid var(--border) }

.piece-nav a {
  display: flex;
  gap: .4rem;
  align-items: center;
  margin-bottom: -1px;
  padding-block: .6rem;
  border-bottom: 2px solid transparent;
  color: var(--muted-foreground);
  font-weight: 500;
  text-decoration: none;
}

.piece-nav a:hover { color: var(--foreground) }
.piece-nav a[aria-current] { border-color: var(--primary); color: var(--foreground) }

@media print { .piece-nav { display: none } }
