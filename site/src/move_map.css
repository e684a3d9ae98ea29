.map-frame {
  overflow-x: auto;
  padding: 1.5rem 0.25rem;
  border: 1px solid var(--border);
  border-radius: var(--radius);
  background: radial-gradient(var(--border) 1px, transparent 1px) center / 18px 18px;
}
.map { position: relative; margin-inline: auto }

.lines { position: absolute; width: 100%; height: 100% }
.lines path { fill: none; stroke: light-dark(#b4bccb, #4a5365); stroke-width: 2; vector-effect: non-scaling-stroke }
.lines .done { stroke: var(--primary-text); stroke-width: 3 }

.node, .swatch { border: 2px solid var(--border); background: var(--card) }
.ticked { border-color: var(--primary); background: var(--tint) }
.ready { border-color: #e8b400; background: light-dark(#fff3c4, #3d3208) }
.lacks_equipment { border: 2px dashed var(--muted-foreground) }

.node {
  position: absolute;
  display: grid;
  grid-template: "family" auto "name" minmax(0, 1fr) "controls" 32px / minmax(0, 1fr);
  align-items: center;
  padding-top: 4px;
  border-radius: var(--radius);
  translate: -50%;
}
.node > a {
  grid-area: name;
  display: -webkit-box;
  -webkit-box-orient: vertical;
  -webkit-line-clamp: 2;
  overflow: hidden;
  padding-inline: 6px;
  color: inherit;
  font-size: clamp(13px, 3vw, 15px);
  font-weight: 700;
  line-height: 1.2;
  text-align: center;
  text-decoration: none;
}
.node > a:hover { text-decoration: underline }
.node.lacks_lead_ups { color: var(--muted-foreground) }

/* This has a line to itself, since a phone has no room for it between the tick and the star. */
.family {
  grid-area: family;
  justify-self: center;
  font-size: 12px;
  line-height: 14px;
  white-space: nowrap;
}

.controls { grid-area: controls; display: flex; align-items: center; justify-content: space-between }
.controls label { display: flex; flex: none; padding: 4px 8px }
.pictures { display: flex; gap: 2px; overflow: hidden; color: var(--muted-foreground) }

.legend { gap: 0.25rem 1rem }
.legend small { display: flex; align-items: center; gap: 0.4rem }
.swatch { width: 1.2rem; height: 0.9rem; border-radius: 0.3rem }
