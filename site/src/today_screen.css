.banner {
  --scene-height: 4.5rem;
  display: grid;
  grid-template-columns: minmax(0, 1fr);
  align-items: end;
  overflow: hidden;
  border-radius: 1.1rem;
  background: var(--blue);
  color: white;
}
.banner-words { display: grid; gap: 0.4rem; padding: 1.1rem 1.25rem 0.5rem }
.banner :global(small), .banner-words a { color: #e3edff }
.banner-words a { text-decoration: underline }
.banner h1 { min-width: 0; margin-inline-end: 0.5rem }
.change-park { background: var(--yellow); color: #2b2200 }

@media (min-width: 56rem) {
  .banner { --scene-height: 8.5rem; grid-template-columns: minmax(0, 5fr) minmax(0, 6fr) }
  .banner-words { padding: 1.5rem 0 1.4rem 1.75rem; border-bottom: 0.6rem solid var(--deep-blue) }
  .plan { grid-template-rows: auto 1fr }
  .beside { grid-row: span 2 }
}

.plan { padding-top: 0.75rem }
.ready-card { border-color: var(--ready-edge); background: var(--ready-tint) }
.tally a { white-space: nowrap }
