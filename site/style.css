@import "stet/look";

/* Blue and yellow, as the bars in Kyiv's parks are painted. */
@palette { color: #1857c4 }

:root {
  --radius: 0.75rem;
  --font-size: 1rem;
  --yellow: #ffd23f;
  --tint: color-mix(in srgb, var(--primary) 9%, var(--background));
}

h1 { font-size: clamp(1.6rem, 4vw, 2.1rem); font-weight: 800; letter-spacing: -0.02em }
h2 { font-size: 1.2rem; font-weight: 700 }
main { overflow-wrap: break-word }

.brand img { width: 1.9rem; height: 1.9rem }
.account-link { color: inherit; text-decoration: none }

.tiles { display: grid; grid-template-columns: repeat(auto-fill, minmax(8.5rem, 1fr)); gap: 0.6rem }

.sign-in { width: 100%; max-width: 24rem; margin-inline: auto }
.signed-out { visibility: hidden }
.sign-in-again { width: 26rem; border: 0; background: none; box-shadow: none }
.sign-in-again[open] { display: grid; gap: 1rem }
.sign-in-again > .row { order: -1 }
.sign-in-again::backdrop { background: var(--background) }
fieldset[name=code] { display: contents }
