.welcome {
  display: grid;
  grid-template-columns: repeat(auto-fit, minmax(min(22rem, 100%), 1fr));
  gap: 3rem;
  align-items: center;
  align-content: center;
  max-width: 64rem;
  min-height: 100dvh;
  margin-inline: auto;
  padding: 2rem 1.25rem;
}

h1 { font-size: clamp(2rem, 5vw, 3rem); line-height: 1.1 }
.muted { font-size: 1.1rem }
.wordmark { display: flex; gap: .5rem; align-items: center; font-weight: 600; color: var(--primary-text) }

.conversion {
  display: flex;
  gap: .75rem;
  align-items: center;
  padding-block: 1rem;
  border-block: 1px solid var(--border);
  font: 1.15rem var(--font-heading);
}

.clock { font: 600 1.15rem var(--font-sans) }
