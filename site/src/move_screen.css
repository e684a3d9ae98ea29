.roomy { gap: 2rem }
.goal-card { display: grid; gap: 0.9rem; padding: 1.25rem; border-radius: var(--radius); background: var(--tint) }
.goal-card .goal { font-size: 1.5rem; font-weight: 700 }
.instructions { max-width: 60ch; font-size: 1.05rem; line-height: 1.6; white-space: pre-line }
.setups { display: grid; gap: 0.5rem; margin: 0; padding: 0; list-style: none }
.setup.hers { border-color: var(--primary); box-shadow: 0 0 0 1px var(--primary) }
