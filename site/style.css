@import "stet/look";

@palette { color: #0b7a80; gray: warm }

:root {
  --font-heading: Rockwell, "Roboto Slab", Georgia, "DejaVu Serif", serif;
  --background: light-dark(#fbf7ee, #171512);
  --taxi-yellow: #f6b21b;
  --checker: repeating-conic-gradient(#26282b 0 25%, var(--taxi-yellow) 0 50%) 0 0 / 8px 8px;
}

h1, h2, h3, hgroup, .toast { overflow-wrap: anywhere }

/* The bar has a taxi's checkered band along its edge. */
.shell > header::after { content: ""; position: absolute; inset: 100% 0 auto; height: 8px; background: var(--checker) }
.brand { --car-width: 3.25rem; font-family: var(--font-heading); line-height: 1.1 }
.account .wide-only { max-width: 6rem; overflow: hidden; text-overflow: ellipsis }

#waiting { min-height: 0; margin: 0; padding: 0 0.35rem; border-radius: 1rem; background: var(--taxi-yellow); color: #26282b; font-size: 0.7rem; font-weight: 700; line-height: 1rem }

/* On a phone that count sits on its link's corner, so it takes no room from the others. */
@media (width <= 48rem) {
  nav a:has(> #waiting) { position: relative }
  #waiting { position: absolute; inset: 0 0 auto auto }
}

/* On a tablet the sections are in the bar, and leave no room for the names. */
@media (40rem <= width < 76rem) {
  .brand > span, .account .wide-only { display: none }
}

/* The narrowest have no room for the icons either. */
@media (48rem < width < 60rem) {
  .shell > header > nav svg { display: none }
}

@media (width >= 76rem) {
  .brand > span { max-width: 9rem }
}

.list > li:has(> .avatar) { gap: 0.75rem }

.sign-in { width: 100%; max-width: 24rem; margin-inline: auto }
.signed-out, .signed-out dialog { visibility: hidden }
.sign-in-again { width: 26rem; border: 0; background: none; box-shadow: none }
.sign-in-again[open] { display: grid; gap: 1rem }
.sign-in-again > .row { order: -1 }
.sign-in-again::backdrop { background: var(--background) }
fieldset[name=code] { display: contents }

/* Each outcome has one color, wherever it's shown. */
.tone-bolted_on { --tone-ink: light-dark(#14602f, #8fe3ac); --tone-fill: light-dark(#c4ebcf, #17402a); --tone-line: #2c9a57 }
.tone-machined { --tone-ink: light-dark(#744a00, #f7cf75); --tone-fill: light-dark(#fde4a3, #4a370e); --tone-line: #d08f00 }
.tone-no_fit { --tone-ink: light-dark(#9c1c22, #ffaaa8); --tone-fill: light-dark(#fbd0cd, #541f21); --tone-line: #d2363c }
.tone-disputed { --tone-ink: light-dark(#fff, #1d1b18); --tone-fill: light-dark(#47423b, #cfc9bf) }
.tone-lead { --tone-ink: light-dark(#1d4fb0, #a9c8ff); --tone-fill: light-dark(#eaf1ff, #1a2a47); --tone-line: light-dark(#3573d0, #6fa2f5) }
.badge[class*=tone-] { background: var(--tone-fill); color: var(--tone-ink) }

.legend { display: flex; flex-wrap: wrap; gap: 0.5rem 1.25rem; padding: 0; list-style: none; font-size: 0.8rem }
.legend > li { display: flex; align-items: center; gap: 0.45rem; margin: 0 }

.part-name { display: grid; line-height: 1.25; white-space: normal; overflow-wrap: anywhere }
.part-name > small { color: var(--muted-foreground) }
.note { white-space: pre-line; overflow-wrap: anywhere }

/* A long note scrolls, so it can't bury the next result. The half line shows that there's more. */
@media screen {
  .note { max-height: 23.25em; line-height: 1.5; overflow: hidden auto }
}

.fit-row { display: flex; align-items: center; justify-content: space-between; gap: 0.75rem; width: 100%; padding: 0.5rem 0.25rem; border-radius: 0; text-align: start; cursor: pointer }
.fit-row + .fit-row { border-top: 1px solid var(--border) }
.fit-row:hover { background: var(--accent) }
