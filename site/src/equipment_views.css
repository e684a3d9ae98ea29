.equipment-picture {
  flex: none;
  width: var(--picture-size, 1.25rem);
  height: var(--picture-size, 1.25rem);
  fill: none;
  stroke-linecap: round;
  stroke-linejoin: round;
}
.frame { stroke: var(--frame-color, currentColor); stroke-width: 2.2 }
.grip { stroke: var(--grip-color, currentColor); stroke-width: 3 }

.needs { display: flex; flex-wrap: wrap; gap: 0.35rem; margin: 0; padding: 0; list-style: none }
.needs li {
  display: flex;
  align-items: center;
  gap: 0.35rem;
  min-height: 1.75rem;
  margin: 0;
  padding: 0.15rem 0.55rem;
  border-radius: 0.5rem;
  background: color-mix(in srgb, var(--foreground) 6%, transparent);
  font-size: 0.82rem;
}

.needs .missing { background: light-dark(#fdeae6, #40211c); color: light-dark(#a3290f, #ffb4a3) }

.park-scene {
  --frame-color: #cfe0ff;
  --grip-color: var(--yellow);
  display: flex;
  align-items: end;
  justify-content: center;
  gap: 1.5%;
  height: var(--scene-height, 6rem);
  padding-inline: 0.75rem;
  border-bottom: 0.6rem solid var(--deep-blue);
  background: var(--blue);
}
.park-scene .equipment-picture, .tree {
  flex: 0 1 calc(var(--scene-height, 6rem) * 0.72);
  width: auto;
  min-width: 0;
  height: auto;
}
.crowded { flex-wrap: wrap; align-content: end; row-gap: 0.2rem }
.park-scene.crowded > :global(svg) { flex-basis: 12.5%; max-height: calc(var(--scene-height, 6rem) * 0.4) }
.tree { color: #5b8be0; stroke-width: 1; translate: 0 8% }

.equipment-tile {
  --picture-size: 3.5rem;
  position: relative;
  display: flex;
  flex-direction: column;
  align-items: center;
  gap: 0.2rem;
  width: auto;
  padding: 0.9rem 0.6rem;
  border: 2px dashed var(--border);
  border-radius: var(--radius);
  color: var(--muted-foreground);
  text-align: center;
  cursor: pointer;
}
.equipment-tile :global(input) { position: absolute; inset: 0.6rem 0.6rem auto auto }
.equipment-tile:has(:global(:checked)) {
  --frame-color: var(--primary-text);
  --grip-color: #e0a100;
  border: 2px solid var(--primary);
  background: var(--tint);
  color: var(--foreground);
}
