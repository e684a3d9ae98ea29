.swap {
  display: grid;
  grid-template-columns: auto minmax(0, 1fr);
  gap: 0.6rem;
  padding: 0.75rem;
  border-radius: 0.6rem;
  background: var(--tint);
}
.swap > div { display: grid; gap: 0.15rem }
.swap :global(.badge.primary) { background: var(--background) }
.swap-name { font-size: 1.1rem; font-weight: 700 }
.swap :global(.needs) { margin-block: 0.25rem 0.1rem }
