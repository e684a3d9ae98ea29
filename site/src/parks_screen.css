.park-card { overflow: hidden }
.park-card.chosen { border-color: var(--primary); box-shadow: 0 0 0 1px var(--primary) }
.park-card :global(.park-scene) { margin: -1rem -1rem 0.4rem }
.badge.your-park { background: var(--blue); color: white }

.card:has(.covers-card) :is(button, .button) { position: relative }
.covers-card { color: inherit; text-decoration: none }
.covers-card::after { content: ""; position: absolute; inset: 0 }
.card:has(.covers-card:hover) { border-color: var(--primary) }
