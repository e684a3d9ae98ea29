/* What several screens share. The rules for one file's views are beside it, in site/src/. */
@import "stet/look";
@import "./pick_lists.css";
@import "./undo_message.css";

/* Blue and yellow, as the bars in Kyiv's parks are painted. */
@palette { color: #1857c4 }

:root {
  --radius: 0.75rem;
  --font-size: 1rem;
  --blue: #1857c4;
  --deep-blue: #0f3a86;
  --yellow: #ffd23f;
  --ready-edge: light-dark(#ecc84e, #7d6412);
  --ready-tint: light-dark(#fffbea, #221d0b);
  --tint: color-mix(in srgb, var(--primary) 9%, var(--background));
}

h1 { font-size: clamp(1.6rem, 4vw, 2.1rem); font-weight: 800; letter-spacing: -0.02em }
h2 { font-size: 1.2rem; font-weight: 700 }
h3 { font-size: 1.05rem; font-weight: 700 }
h3 a { color: inherit; text-decoration: none }
h3 a:hover { text-decoration: underline }
.stack > h2, .cards :is(h2, h3) { margin: 0 }
main :is(h1, h2, h3, p, a, small) { overflow-wrap: anywhere }

.with-aside { display: grid; grid-template-columns: minmax(0, 1fr); gap: 2rem 3rem; align-items: start }
@media (min-width: 56rem) {
  .with-aside { grid-template-columns: minmax(0, 1fr) 21rem }
}

.cards {
  display: grid;
  grid-template-columns: repeat(auto-fill, minmax(min(18rem, 100%), 1fr));
  gap: 0.9rem;
  padding: 0;
  list-style: none;
}
.cards > .card { position: relative; display: flex; flex-direction: column; gap: 0.5rem; margin: 0; padding: 1rem }
.cards footer { margin-top: auto }

.card-title { display: flex; align-items: center; justify-content: space-between; gap: 0.5rem; margin-block: -0.3rem }
.card-title h3 { min-width: 0 }

.badge.ready { background: var(--yellow); color: #2b2200 }

.setup { display: grid; gap: 0.5rem; margin: 0; padding: 0.75rem; border: 1px solid var(--border); border-radius: var(--radius) }
.setup-note { max-width: 60ch; font-size: 0.9rem; white-space: pre-line }
.list > li > input { align-self: center; margin-block: 0 }

.tiles { display: grid; grid-template-columns: repeat(auto-fill, minmax(9.5rem, 1fr)); gap: 0.6rem }
