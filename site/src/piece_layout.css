h1 { overflow-wrap: anywhere }

.piece-header { align-items: end; gap: 0 1.5rem; margin-bottom: 1.5rem; border-bottom: 1px solid var(--border) }
.piece-header hgroup { flex: 1 1 0; padding-bottom: .75rem }
.piece-menu { margin-bottom: .25rem }
.piece-nav { display: flex; gap: 1.5rem }

@media (max-width: 44rem) {
  .piece-nav { flex-basis: 100%; order: 1 }
  .piece-menu { align-self: start }
}

.piece-nav a {
  display: flex;
  gap: .4rem;
  align-items: center;
  margin-bottom: -1px;
  padding-block: .6rem;
  border-bottom: 2px solid transparent;
  color: var(--muted-foreground);
  font-weight: 500;
  text-decoration: none;
}

.piece-nav a:hover { color: var(--foreground) }
.piece-nav a[aria-current] { border-color: var(--primary); color: var(--foreground) }

@media print { .piece-nav, .piece-menu { display: none } }

.drafts:not(:has(:global(button))) { display: none }
