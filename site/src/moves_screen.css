.families { display: grid; grid-auto-columns: minmax(0, 1fr); grid-auto-flow: column; gap: 0.35rem; border: 0; box-shadow: none }
.families :global([role=tab]) {
  display: grid;
  grid-template-columns: minmax(0, 1fr);
  justify-items: center;
  gap: 0.15rem;
  height: auto;
  margin: 0;
  padding: 0.6rem 0.2rem;
  border: 2px solid var(--border);
  border-radius: var(--radius);
  box-shadow: none;
  font-size: clamp(0.78rem, 2.5vw, 1.05rem);
}
.families :global([aria-selected=true]) { border-color: var(--primary); background: var(--tint) }
.families small { font-size: 0.88em }
.families progress { width: 75%; height: 0.3rem }

.results small { white-space: normal }
