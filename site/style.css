@import "stet/look";

/* A calm blue, so that red is left to mean one thing: a credential that has to be replaced. */
@palette { color: #2f4b8f; gray: cool }

:root { --radius: 0.6rem; --font-size: 15px; --brass: light-dark(#a06d12, #e2b559) }

/* The frame */
.brand svg, .wordmark svg { color: var(--brass) }
.shell > main { max-width: 72rem }
h1, h2, h3 { overflow-wrap: anywhere }

/* Signing in */
.doorway { --gap: 1.5rem; max-width: 26rem; margin-inline: auto; padding: 12vh 1rem 2rem }
.doorway .wordmark { display: flex; align-items: center; gap: 0.6rem; color: var(--foreground); font-size: 1.75rem; font-weight: 650 }
.wordmark svg { width: 2rem; height: 2rem }
.signed-out, .signed-out dialog { visibility: hidden }
.sign-in-again { width: 26rem; border: 0; background: none; box-shadow: none }
.sign-in-again[open] { display: grid; gap: 1rem }
.sign-in-again > .row { order: -1 }
.sign-in-again::backdrop { background: var(--background) }

/* Forms */
.short-form { max-width: 26rem }
.picker { display: grid; gap: 0.375rem }
dialog.titled { width: 32rem; text-align: start; white-space: normal }
dialog.titled[open] { display: grid; gap: 1rem }

/* A name, with a line of detail under it */
.named { display: flex; align-items: center; gap: 0.75rem }
.named small { display: block; color: var(--muted-foreground); font-weight: 400 }
.initials { display: inline-flex; flex: none }
.named a { font-weight: 600 }

/* A person, in a line of text or a list */
.person { display: inline-flex; align-items: center; gap: 0.4rem }
.person .avatar { width: 1.5rem; height: 1.5rem; font-size: 0.625rem }
.has-left .avatar { filter: grayscale(1) }

/* Impact, as one to three bars */
.impact { display: inline-flex; align-items: center; gap: 0.4rem; white-space: nowrap }
.bars { display: inline-flex; align-items: end; gap: 2px }
.bars i { width: 3px; height: 5px; border-radius: 1px; background: var(--brass) }
.bars i:nth-child(2) { height: 9px }
.bars i:nth-child(3) { height: 13px }
.impact-high i:nth-child(3), .impact-normal i:nth-child(n + 2) { opacity: 0.22 }

/* One credential, or one person */
.back { display: inline-flex; align-items: center; gap: 0.3rem; font-size: 0.875rem; text-decoration: none }
.facts { display: flex; flex-wrap: wrap; gap: 1rem 3rem }
.facts dt { color: var(--muted-foreground); font-size: 0.8125rem; font-weight: 400 }
.facts dd { display: flex; align-items: center; min-height: 2rem; margin: 0 }
.own-access p { flex: 1 1 16rem; overflow-wrap: anywhere }
.roomy { gap: 2rem }
.list strong { font-weight: 600 }
.list li > div { overflow-wrap: anywhere }
.card.exposed { border-inline-start: 4px solid var(--destructive) }
.labeled { display: grid; gap: 0.4rem; align-content: start }
.labeled > :is(h3, h4) { color: var(--muted-foreground); font-size: 0.8125rem; font-weight: 400 }
.people { display: flex; flex-wrap: wrap; gap: 0.4rem 1rem; margin: 0; padding: 0; list-style: none }

/* Lists of work */
.with-aside { display: grid; grid-template-columns: minmax(0, 1fr); gap: 2.5rem; align-items: start }
@media (min-width: 60rem) { .with-aside { grid-template-columns: minmax(0, 1fr) 21rem } }
a.credential { color: var(--foreground); font-weight: 600; text-decoration: none }
a.credential:hover { text-decoration: underline }
.key-card { break-inside: avoid }
.key-card .who { display: flex; flex-wrap: wrap; gap: 1rem }
.key-card .who > * { flex: 0 1 11.5rem }
.key-card .who > .will-need { flex: 1 1 14rem }

/* History, as dots on a line. A version begins at each brass one. */
.timeline { margin: 0; padding: 0; padding-inline-start: 5px; list-style: none; font-size: 0.9rem }
.timeline li { position: relative; margin: 0; padding-inline-start: 1.1rem; padding-bottom: 0.9rem; border-inline-start: 1px solid var(--border); overflow-wrap: anywhere }
.timeline li:last-child { padding-bottom: 0; border-color: transparent }
.timeline li::before { content: ""; position: absolute; inset-inline-start: -5px; top: 0.4rem; width: 9px; height: 9px; border-radius: 50%; background: var(--input) }
.timeline .milestone::before { background: var(--brass); box-shadow: 0 0 0 3px color-mix(in srgb, var(--brass) 25%, transparent) }
.timeline .milestone p { font-weight: 600 }

.tally { gap: 0.5rem }
.tally strong { font-size: 1.5rem }
.tally progress { width: 100% }
