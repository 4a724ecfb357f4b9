@import "stet/look";

/* Cochineal red, on the warm grays of undyed fleece. */
@palette { color: #a3283c; gray: warm }

.account-link { display: flex; align-items: center; gap: .5rem; color: inherit; text-decoration: none }

.sign-in { width: 100%; max-width: 24rem; margin-inline: auto }
.signed-out { visibility: hidden }
.sign-in-again { width: 26rem; border: 0; background: none; box-shadow: none }
.sign-in-again[open] { display: grid; gap: 1rem }
.sign-in-again > .row { order: -1 }
.sign-in-again::backdrop { background: var(--background) }
fieldset[name=code] { display: contents }

.tight { --gap: .375rem }
.with-aside { display: grid; gap: 1.5rem; align-items: start }
@media (min-width: 60rem) { .with-aside { grid-template-columns: minmax(0, 1fr) 22rem } }

/* The sketch map. */
.sketch { border: 1px solid var(--border); border-radius: var(--radius); background: light-dark(#f7f0de, #26221a) }
.sketch svg { display: block; width: 100%; margin-inline: auto }
.sketch text { text-anchor: middle; fill: var(--foreground) }
.sketch .path { stroke: light-dark(#c9b485, #6b5d3c); stroke-width: 7; stroke-linecap: round; stroke-dasharray: 1 13 }
.sketch .patch { fill: light-dark(#dbe3b4, #39442a); stroke: light-dark(#a9b878, #5f7042); stroke-width: 2 }
.sketch .pasture-name { font-size: 17px; font-weight: 650 }
.sketch .free-spot { fill: transparent; stroke: var(--muted-foreground); stroke-width: 2; stroke-dasharray: 5 6 }
.sketch [role=button] { cursor: pointer; outline: none }
.sketch [role=button]:is(:hover, :focus-visible, [aria-pressed=true]) :is(.patch, .free-spot) { stroke: var(--primary); stroke-width: 4 }

/* Fleece. */
.fleece-white { --fleece: #fffaf0 }
.fleece-fawn { --fleece: #dcae74 }
.fleece-brown { --fleece: #7d4a28 }
.fleece-gray { --fleece: #9a9a9e }
.fleece-black { --fleece: #211d1c }
.fleece-spotted { --fleece: #fffaf0 }
.swatch { display: inline-block; flex: none; width: 1.1em; height: 1.1em; vertical-align: -.18em; border-radius: 50%; background: var(--fleece); box-shadow: 0 0 0 1px light-dark(#0005, #fff6) }
.swatch.fleece-spotted { background: radial-gradient(circle at 25% 30%, #7d4a28 30%, transparent 32%), radial-gradient(circle at 75% 78%, #7d4a28 24%, transparent 26%), var(--fleece) }

.sheet { max-width: 44rem }
.tally { display: grid; grid-template-columns: repeat(3, minmax(0, 1fr)); gap: 1rem .75rem }
.heads { display: grid; gap: .25rem; align-content: start }
.heads label > span { display: flex; align-items: center; gap: .4rem }
.heads input { width: 100%; min-height: 3.25rem; font-size: 1.5rem; font-weight: 600; text-align: center }
