@import "stet/look";

/* Cochineal red, on the warm grays of undyed fleece. */
@palette { color: #a3283c; gray: warm }

/* These are mixed with the page's own colors, so they suit both light and dark. */
:root {
  --font-size: 16px;
  --straw: #d1a94f;
  --grass: #8a9f3f;
  --lake: #1d8fb0;
  --extra: color-mix(in oklab, var(--lake) 60%, var(--foreground));
}

/* A woven band, like the edge of a carrying cloth. */
.shell > header, .sign-in {
  background-image: repeating-linear-gradient(90deg, #a3283c 0 26px, #f2b134 0 32px, #1d8fb0 0 44px, #fdf3e1 0 47px, #d9622b 0 59px, #3d7a4a 0 65px);
  background-size: 100% 5px;
  background-repeat: no-repeat;
}

.account-link { display: flex; align-items: center; gap: .5rem; color: inherit; text-decoration: none }

.sign-in { width: 100%; max-width: 24rem; margin-inline: auto }
.sign-in hgroup { padding-top: .75rem; text-align: center }
.sign-in img { display: block; margin: 0 auto .75rem }
.people li { flex-wrap: wrap }
.people li > div { flex: 1 1 12rem; overflow-wrap: anywhere }
.signed-out { visibility: hidden }
.sign-in-again { width: 26rem; border: 0; background: none; box-shadow: none }
.sign-in-again[open] { display: grid; gap: 1rem }
.sign-in-again > .row { order: -1 }
.sign-in-again::backdrop { background: var(--background) }
fieldset[name=code] { display: contents }


/* On a tablet the tabs are still in the top bar, and need its room. */
@media (max-width: 72rem) { .my-name { display: none } }
@media (40rem <= width <= 72rem) { .brand span { display: none } }

.badge.extra { color: var(--extra); background: color-mix(in oklab, var(--lake) 16%, var(--background)) }
.centered { text-align: center }
.tight { --gap: .375rem }
.with-aside { display: grid; gap: 1.5rem; align-items: start }
@media (min-width: 60rem) { .with-aside { grid-template-columns: minmax(0, 1fr) 22rem } }

/* The sketch map. */
.sketch { border: 1px solid var(--border); border-radius: var(--radius); background: color-mix(in oklab, var(--straw) 16%, var(--background)) }
.sketch .drawing { display: block; width: 100%; margin-inline: auto }
@media (width < 60rem) { .sketch { height: min(var(--readable-height) + 4rem, 26rem) } }
@media (width >= 60rem) { .sketch .pane { padding-bottom: 2rem } }
.sketch text { text-anchor: middle; fill: var(--foreground) }
.sketch .path { stroke: color-mix(in oklab, var(--straw) 70%, var(--muted-foreground)); stroke-width: 7; stroke-linecap: round; stroke-dasharray: 1 13 }
.sketch .patch { fill: color-mix(in oklab, var(--grass) 32%, var(--background)); stroke: color-mix(in oklab, var(--grass) 70%, var(--background)); stroke-width: 2 }
/* sketch.stet's readable_scale goes by the smaller of these two. */
.sketch .pasture-name { font-size: 17px; font-weight: 650 }
.sketch .herd { font-size: 15px }
.sketch .herd.silent { font-style: italic }
.sketch tspan { font-style: normal; font-weight: 700 }
.sketch .short { fill: var(--destructive) }
.sketch .over { fill: var(--extra) }
.sketch .whole { fill: var(--success) }
.sketch .unknown { fill: var(--warning) }
.sketch .trail path { fill: var(--extra); stroke: var(--background); stroke-width: 2; stroke-linejoin: round }
.sketch .trail text { fill: var(--background); font-size: 17px; font-weight: 700 }
.sketch .free-spot { fill: transparent; stroke: var(--muted-foreground); stroke-width: 2; stroke-dasharray: 5 6 }
.sketch [role=button] { cursor: pointer; outline: none }
.sketch [role=button]:is(:hover, :focus-visible, [aria-pressed=true]) :is(.patch, .free-spot) { stroke: var(--primary); stroke-width: 4 }
.pasture-list :is(div, strong, small) { min-width: 0; white-space: normal; overflow-wrap: anywhere }
#pasture-forms { min-width: 0; outline: none; overflow-wrap: anywhere }

/* Fleece. */
.fleece-white { --fleece: #fffaf0 }
.fleece-fawn { --fleece: #dcae74 }
.fleece-brown { --fleece: #7d4a28 }
.fleece-gray { --fleece: #9a9a9e }
.fleece-black { --fleece: #211d1c }
.fleece-spotted { --fleece: #fffaf0 }
.swatch { display: inline-block; flex: none; width: 1.1em; height: 1.1em; vertical-align: -.18em; border-radius: 50%; background: var(--fleece); box-shadow: 0 0 0 1px var(--input) }
.swatch.fleece-spotted { background: radial-gradient(circle at 25% 30%, #7d4a28 30%, transparent 32%), radial-gradient(circle at 75% 78%, #7d4a28 24%, transparent 26%), var(--fleece) }

.sheet { max-width: 44rem }
.tally { display: grid; grid-template-columns: repeat(3, minmax(0, 1fr)); gap: 1rem .75rem }
.heads { display: grid; gap: .25rem; align-content: start }
.heads label > span { display: flex; align-items: center; gap: .35rem; font-size: .9rem }
.heads input { width: 100%; min-height: 3.25rem; font-size: 1.5rem; font-weight: 600; text-align: center }
.hint { display: flex; flex-wrap: wrap; justify-content: space-between; gap: .25rem; min-height: 1.4rem }
.sent-count dt { display: flex; align-items: center; gap: .4rem; color: var(--muted-foreground); font-size: .875rem }
.sent-count dd { display: flex; flex-wrap: wrap; align-items: center; gap: 0 .5rem; margin: 0 }
.sent-count strong { font-size: 1.5rem }
.note { padding-inline-start: .75rem; border-inline-start: 3px solid var(--border); font-style: italic; overflow-wrap: anywhere }
.animals { display: inline-flex; flex: none; align-items: center; gap: .45rem; padding: .25rem .75rem .25rem .6rem; border-radius: 2rem; background: var(--secondary); font-weight: 650; white-space: nowrap }
.alpaca { width: 1.6em; height: 1.6em; fill: var(--fleece); stroke: var(--muted-foreground); stroke-width: .9; stroke-linejoin: round }
.alpaca circle { fill: #7d4a28; stroke: none }

/* The board. Each place where a missing animal can stand has a color of its own. */
.missing { --tone: var(--foreground) }
.returned { --tone: var(--success-mark) }
.half-confirmed { --tone: var(--grass) }
.earlier { --tone: var(--straw) }
.suggested { --tone: var(--lake) }
.waiting { --tone: var(--warning-mark) }
.unexplained { --tone: var(--destructive) }
.unclaimed, .ruled-out { --tone: var(--input) }

.figures { display: grid; grid-template-columns: repeat(auto-fit, minmax(6.25rem, 1fr)); gap: .75rem }
.figures + * { margin-top: 1.75rem }
.figures > div { display: flex; flex-direction: column-reverse; justify-content: start; padding: .6rem .8rem; border-top: 4px solid var(--tone); border-radius: var(--radius); background: color-mix(in oklab, var(--tone) 8%, var(--background)) }
.figures > .nil { --tone: var(--border); color: var(--muted-foreground) }
.figures dd { margin: 0; font-size: 1.9rem; font-weight: 700; line-height: 1.15 }
.figures dt { color: inherit; font-size: .85rem; line-height: 1.25 }

.halves { display: grid; grid-template-columns: minmax(0, 1fr); gap: 1.5rem 2rem; align-items: start }
@media (min-width: 60rem) { .halves { grid-template-columns: repeat(2, minmax(0, 1fr)) } }
.evening-map { margin: 0 }
.evening-map figcaption { font-size: .85rem }
@media (min-width: 60rem) { .evening-map { position: sticky; top: 4.5rem } }
.findings { display: grid; gap: 1.75rem }
.findings.mine:not(:has(.group)) { display: none }

/* On a phone, what a herder has to do comes before the count that they've already sent. */
@media (max-width: 59.99rem) { .sent-count + .findings { order: -1 } }
.group { --gap: .6rem }
.group ul { margin: 0; padding: 0; list-style: none }
.group hgroup p { font-size: .875rem }
.finding { display: grid; gap: .75rem; padding: .9rem 1rem; border-inline-start: 4px solid var(--tone) }
.finding > header { margin: 0; display: flex; flex-wrap: nowrap; align-items: start; justify-content: space-between; gap: .75rem }
.finding h3 { margin: 0; font-size: 1.05rem; overflow-wrap: anywhere }
.finding p { margin: 0; font-size: .9rem }
.note-of { margin-bottom: -.5rem }
.finding :is(p, small, a) svg { display: inline; width: 1em; height: 1em; margin-inline-end: .3em; vertical-align: -.15em }
.pair { display: grid; grid-template-columns: minmax(0, 1fr) auto minmax(0, 1fr); gap: .75rem; align-items: start }
.pair > svg { margin-top: 1.4rem; color: var(--tone) }
.party { display: grid; gap: .1rem; justify-items: start; overflow-wrap: anywhere }
.eyebrow { color: var(--muted-foreground); font-size: .7rem; font-weight: 600; letter-spacing: .06em; text-transform: uppercase }
.call { padding-block: .25rem; font-size: .9rem; font-weight: 600 }
.words:not(:has(*)) { display: none }
.words { display: flex; flex-wrap: wrap; gap: .25rem 1.25rem }
.answer button { flex: 1 0 auto; min-height: 2.75rem }
.answer label { flex-basis: 100%; display: flex; align-items: center; gap: .75rem }
.answer input { width: 5rem }
.correction { gap: .75rem }
.correction label { display: flex; align-items: center; gap: .75rem }
.correction input { width: 5rem }
/* Equal columns would wrap the Count's dates, and leave the others half empty. */
@media (min-width: 60rem) {
  .every-herd table { table-layout: auto }
  .every-herd td:not(.wrap) { max-width: min(12rem, 15vw) }
}
.outcome { display: inline-flex; flex-wrap: wrap; gap: .25rem 1rem }
.outcome + .note { margin: .35rem 0 0; max-width: 24rem }
.since { color: var(--muted-foreground); font-weight: 600 }
.outcome .since { display: block; font-weight: 400 }
.last-left { display: grid; gap: .15rem }
.outcome + .last-left { margin-top: .35rem }
.phone { display: block; white-space: nowrap }
