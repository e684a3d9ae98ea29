.map-frame {
  overflow-x: auto;
  padding: 1.5rem 0.25rem;
  border: 1px solid var(--border);
  border-radius: var(--radius);
  background: radial-gradient(var(--border) 1px, transparent 1px) center / 18px 18px;
}
@media (max-width: 30rem) {
  .map-frame { margin-inline: -1rem; padding-inline: 0; border-inline: 0; border-radius: 0 }
}

/* Every box is laid out in the first column and then shifted, so all are as wide as the longest word
   needs, in whatever font. A map that's then too wide scrolls. */
.map { position: relative; display: grid; min-width: max-content; margin-inline: auto }

.lines { position: absolute; width: 100%; height: 100% }
.lines path { fill: none; stroke: light-dark(#b4bccb, #4a5365); stroke-width: 2; vector-effect: non-scaling-stroke }
.lines .done { stroke: var(--primary-text); stroke-width: 3 }

.node, .swatch { border: 2px solid var(--border); background: var(--card) }
.ticked { border-color: var(--primary); background: var(--tint) }
.ready { border-color: #e8b400; background: light-dark(#fff3c4, #3d3208) }
.lacks_equipment { border: 2px dashed var(--muted-foreground) }

.node {
  position: relative;
  grid-column: 1;
  display: grid;
  grid-template: "family" auto "name" 1fr "controls" auto / minmax(6rem, 1fr);
  align-items: center;
  margin-inline: clamp(2px, 0.5vw, 8px);
  padding-top: 4px;
  border-radius: var(--radius);
}
.node > a {
  grid-area: name;
  width: min-content;
  min-width: 100%;
  padding-inline: 3px;
  color: inherit;
  font-size: clamp(13px, 3vw, 15px);
  font-weight: 700;
  line-height: 1.2;
  text-align: center;
  text-decoration: none;
}
.word { display: inline-block; width: max-content; max-width: 15em }
.node > a:hover .word { text-decoration: underline }
.node.lacks_lead_ups { color: var(--muted-foreground) }

/* This has a line to itself, since a phone has no room for it between the tick and the star. */
.family {
  grid-area: family;
  justify-self: center;
  font-size: 12px;
  line-height: 14px;
  white-space: nowrap;
}

.controls { grid-area: controls; display: flex; align-items: center; justify-content: space-between }
.controls label { display: flex; flex: none; padding: 4px 4px 4px 7px }

.pictures {
  --picture-size: 18px;
  container-type: inline-size;
  display: flex;
  flex: 1;
  justify-content: center;
  min-width: calc(var(--places) * 19px);
  color: var(--muted-foreground);
}
.place { display: flex; flex: none; align-items: center; justify-content: center; width: 19px }
.more { display: none; font-size: 11px }

@container (width < 57px) {
  .place:nth-child(n + 3), .place:nth-child(2):not(:last-child) :global(svg) { display: none }
  .place:nth-child(2):not(:last-child) .more { display: block }
}
@container (57px <= width < 95px) {
  .place:nth-child(n + 4), .place:nth-child(3):not(:last-child) :global(svg) { display: none }
  .place:nth-child(3):not(:last-child) .more { display: block }
}
@container (95px <= width) {
  .place:nth-child(n + 6), .place:nth-child(5):not(:last-child) :global(svg) { display: none }
  .place:nth-child(5):not(:last-child) .more { display: block }
}

.legend { gap: 0.25rem 1rem }
.legend small { display: flex; align-items: center; gap: 0.4rem }
.swatch { width: 1.2rem; height: 0.9rem; border-radius: 0.3rem }
