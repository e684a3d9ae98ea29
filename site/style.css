@import "stet/look";

/* Blue and yellow, as the bars in Kyiv's parks are painted. */
@palette { color: #1857c4 }

:root {
  --radius: 0.75rem;
  --font-size: 1rem;
  --blue: #1857c4;
  --deep-blue: #0f3a86;
  --yellow: #ffd23f;
  --ready-edge: light-dark(#ecc84e, #7d6412);
  --ready-tint: light-dark(#fffbea, #221d0b);
  --tint: color-mix(in srgb, var(--primary) 9%, var(--background));
}

h1 { font-size: clamp(1.6rem, 4vw, 2.1rem); font-weight: 800; letter-spacing: -0.02em }
h2 { font-size: 1.2rem; font-weight: 700 }
h3 { font-size: 1.05rem; font-weight: 700 }
h3 a { color: inherit; text-decoration: none }
h3 a:hover { text-decoration: underline }
.stack > h2, .cards :is(h2, h3) { margin: 0 }
main :is(h1, h2, h3, p, a, small) { overflow-wrap: anywhere }

.brand img { width: 1.9rem; height: 1.9rem }
.account-link { color: inherit; text-decoration: none }

/* Each screen ends with room for the tallest toast, so all of it scrolls clear of Undo. The room is
   always there, or the page would jump under her finger as a toast went. */
:root { --tallest-toast: 7.5rem }
.toast { max-height: var(--tallest-toast); align-items: safe center; overflow-y: auto; overflow-wrap: anywhere }
.shell > main { padding-bottom: calc(var(--tallest-toast) + 1.5rem) }

/* A question can't be scrolled, so on a phone that's held sideways it goes above the toast. */
@media (max-height: 36rem) {
  dialog.confirm { margin-top: 0.25rem }
}

/* At these widths the look puts the bar at the bottom, where it's 3.5rem high. */
@media (max-width: 48rem) {
  .toasts { --toasts-inset: auto 1rem calc(4.5rem + env(safe-area-inset-bottom)) auto }
}

.with-aside { display: grid; grid-template-columns: minmax(0, 1fr); gap: 2rem 3rem; align-items: start }
@media (min-width: 56rem) {
  .with-aside { grid-template-columns: minmax(0, 1fr) 21rem }
}

.cards {
  display: grid;
  grid-template-columns: repeat(auto-fill, minmax(min(18rem, 100%), 1fr));
  gap: 0.9rem;
  padding: 0;
  list-style: none;
}
.cards > .card { position: relative; display: flex; flex-direction: column; gap: 0.5rem; margin: 0; padding: 1rem }
.cards footer { margin-top: auto }

.card-title { display: flex; align-items: center; justify-content: space-between; gap: 0.5rem; margin-block: -0.3rem }
.card-title h3 { min-width: 0 }
.card:has(.covers-card) :is(button, .button) { position: relative }
.covers-card { color: inherit; text-decoration: none }
.covers-card::after { content: ""; position: absolute; inset: 0 }
.card:has(.covers-card:hover) { border-color: var(--primary) }

/* Two names in a list to pick from may differ only at their ends. */
[role=menuitemradio], [role=option] { padding-block: 0.3rem; line-height: 1.25; white-space: normal; overflow-wrap: anywhere }

.park-card { overflow: hidden }
.park-card.chosen { border-color: var(--primary); box-shadow: 0 0 0 1px var(--primary) }
.park-card .park-scene { margin: -1rem -1rem 0.4rem }

.star { background: none; color: var(--muted-foreground) }
.star[aria-pressed=true] svg { color: light-dark(#b57f00, var(--yellow)); fill: var(--yellow) }
.tick-button { border: 1px solid var(--ready-edge); background: var(--background) }
.badge.ready { background: var(--yellow); color: #2b2200 }
.badge.your-park { background: var(--blue); color: white }

.families { display: grid; grid-auto-columns: minmax(0, 1fr); grid-auto-flow: column; gap: 0.35rem; border: 0; box-shadow: none }
.families [role=tab] {
  display: grid;
  grid-template-columns: minmax(0, 1fr);
  justify-items: center;
  gap: 0.15rem;
  height: auto;
  margin: 0;
  padding: 0.6rem 0.2rem;
  border: 2px solid var(--border);
  border-radius: var(--radius);
  box-shadow: none;
  font-size: clamp(0.78rem, 2.5vw, 1.05rem);
}
.families [aria-selected=true] { border-color: var(--primary); background: var(--tint) }
.families small { font-size: 0.88em }
.families progress { width: 75%; height: 0.3rem }

.goal-card { display: grid; gap: 0.9rem; padding: 1.25rem; border-radius: var(--radius); background: var(--tint) }
.goal-card .goal { font-size: 1.5rem; font-weight: 700 }
.instructions { max-width: 60ch; font-size: 1.05rem; line-height: 1.6; white-space: pre-line }
.setups { display: grid; gap: 0.5rem; margin: 0; padding: 0; list-style: none }
.setup { display: grid; gap: 0.5rem; margin: 0; padding: 0.75rem; border: 1px solid var(--border); border-radius: var(--radius) }
.setup.hers { border-color: var(--primary); box-shadow: 0 0 0 1px var(--primary) }
.setup-note { max-width: 60ch; font-size: 0.9rem; white-space: pre-line }
.park-links { font-size: 0.9rem }
.results small { white-space: normal }
.list > li > input { align-self: center; margin-block: 0 }
.roomy { gap: 2rem }

.tiles { display: grid; grid-template-columns: repeat(auto-fill, minmax(9.5rem, 1fr)); gap: 0.6rem }

.sign-in { width: 100%; max-width: 24rem; margin-inline: auto }
.signed-out { visibility: hidden }
.sign-in-again { width: 26rem; border: 0; background: none; box-shadow: none }
.sign-in-again[open] { display: grid; gap: 1rem }
.sign-in-again > .row { order: -1 }
.sign-in-again::backdrop { background: var(--background) }
fieldset[name=code] { display: contents }
