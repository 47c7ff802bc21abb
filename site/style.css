@import "stet/look";

@palette { color: #0b7a80; gray: warm }

:root {
  --font-heading: Rockwell, "Roboto Slab", Georgia, "DejaVu Serif", serif;
  --background: light-dark(#fbf7ee, #171a1a);
  --taxi-yellow: #f6b21b;
  --checker: repeating-conic-gradient(#26282b 0 25%, var(--taxi-yellow) 0 50%) 0 0 / 8px 8px;
}

h1, h2, h3 { overflow-wrap: anywhere }

/* The bar has a taxi's checkered band along its edge. */
.shell > header::after { content: ""; position: absolute; inset: 100% 0 auto; height: 8px; background: var(--checker) }
.brand { --car-width: 3.25rem; font-family: var(--font-heading) }
.account .wide-only { max-width: 9rem; overflow: hidden; text-overflow: ellipsis }

.sign-in { width: 100%; max-width: 24rem; margin-inline: auto }
.signed-out, .signed-out dialog { visibility: hidden }
.sign-in-again { width: 26rem; border: 0; background: none; box-shadow: none }
.sign-in-again[open] { display: grid; gap: 1rem }
.sign-in-again > .row { order: -1 }
.sign-in-again::backdrop { background: var(--background) }
fieldset[name=code] { display: contents }
