.swap {
  display: grid;
  grid-template-columns: auto minmax(0, 1fr);
  gap: 0.6rem;
  padding: 0.75rem;
  border-radius: 0.6rem;
  background: var(--tint);
}
.swap > div { display: grid; gap: 0.15rem }
.swap :global(.badge.primary) { background: var(--background) }
.swap-name, .start-name { font-size: 1.1rem; font-weight: 700 }
:is(.swap, .start) :global(.needs) { margin-block: 0.25rem 0.1rem }

.start {
  display: grid;
  grid-template-columns: minmax(0, 1fr);
  gap: 0.15rem;
  padding: 0.75rem;
  border: 1px solid var(--ready-edge);
  border-radius: 0.6rem;
  background: var(--ready-tint);
}
.start-name { justify-self: start }
.start footer { padding-top: 0.35rem }
