@import "stet/look";

/* A calm blue, so that red is left to mean one thing: a credential that has to be replaced. */
@palette { color: #2f4b8f; gray: cool }

:root { --radius: 0.6rem; --font-size: 15px; --brass: light-dark(#a06d12, #e2b559) }

/* The frame */
.brand svg { color: #f3cd7c; background: #22386b }
.wordmark svg { color: var(--brass) }
main > :is(dl, .card) { margin-bottom: 2rem }
main section:not(.card) { gap: 0.75rem; padding-top: 0; border-top: 0 }
main .list > li { align-items: center; gap: 0.5rem 0.75rem }
main section:not(.card) > .list { padding: 0.25rem 1.25rem; border: 1px solid var(--border); border-radius: calc(var(--radius) * 1.5); background: var(--card) }
main .list small { white-space: normal }
.stats { grid-template-columns: repeat(3, 1fr); column-gap: 1rem }
h1, h2, h3 { overflow-wrap: anywhere }

/* Signing in */
.doorway { --gap: 1.5rem; max-width: 26rem; margin-inline: auto; padding: 12vh 1rem 2rem }
.doorway .wordmark { display: flex; align-items: center; gap: 0.6rem; color: var(--foreground); font-size: 1.75rem; font-weight: 650 }
.doorway h1 { margin: 0; font-size: 1.25rem }
.wordmark svg { width: 2rem; height: 2rem }
.signed-out, .signed-out dialog { visibility: hidden }
.sign-in-again { width: 26rem; border: 0; background: none; box-shadow: none }
.sign-in-again[open] { display: grid; gap: 1rem }
.sign-in-again > .row { order: -1 }
.sign-in-again::backdrop { background: var(--background) }

/* Forms */
.short-form { max-width: 26rem }
.picker { display: grid; gap: 0.375rem }
.picker > label { font-weight: 500 }
.picker input:not(.multi-select input) { width: 100% }
dialog.titled { width: 32rem; text-align: start; white-space: normal }
.names { max-height: 25dvh; overflow-y: auto; overflow-wrap: anywhere }

/* A name, with a line of detail under it */
.named { display: flex; align-items: center; gap: 0.75rem }
.named small { display: block; color: var(--muted-foreground); font-weight: 400 }
.initials { display: inline-flex; flex: none }
.named a { font-weight: 600 }

/* A person, in a line of text or a list */
.person { display: inline-flex; align-items: center; gap: 0.4rem }
.person .avatar { width: 1.5rem; height: 1.5rem; font-size: 0.625rem }
.has-left .avatar { filter: grayscale(1) }

/* Impact, as one to three bars */
.impact { display: inline-flex; align-items: center; gap: 0.4rem; white-space: nowrap }
.bars { display: inline-flex; align-items: end; gap: 2px }
.bars i { width: 3px; height: 5px; border-radius: 1px; background: var(--brass) }
.bars i:nth-child(2) { height: 9px }
.bars i:nth-child(3) { height: 13px }
.impact-high i:nth-child(3), .impact-normal i:nth-child(n + 2) { opacity: 0.22 }

/* One credential, or one person */
.back { display: inline-flex; align-items: center; gap: 0.3rem; font-size: 0.875rem; text-decoration: none }
.facts { display: flex; flex-wrap: wrap; gap: 1rem 3rem }
.facts dt { color: var(--muted-foreground); font-size: 0.8125rem; font-weight: 400 }
.facts dd { display: flex; align-items: center; min-height: 2rem; margin: 0 }
.own-access p { flex: 1 1 16rem; max-width: none; overflow-wrap: anywhere }
.roomy { gap: 2rem }
.list strong { font-weight: 600 }
.list li > div { overflow-wrap: anywhere }
.card:is(.exposed, .at-risk) {
  border-color: color-mix(in srgb, var(--destructive) 40%, transparent);
  background: color-mix(in srgb, var(--destructive) 3%, var(--card));
}
.labeled { display: grid; gap: 0.4rem; align-content: start }
.labeled > :is(h2, h3, h4) { color: var(--muted-foreground); font-size: 0.8125rem; font-weight: 400 }
.people li { display: flex }
.people { display: flex; flex-wrap: wrap; gap: 0.4rem 1rem; margin: 0; padding: 0; list-style: none }
.storage { display: flex; flex-wrap: wrap; gap: 1rem 3rem }
main .storage > section { flex: 1 1 16rem; gap: 0.25rem; margin: 0 }
.storage ul { display: flex; flex-wrap: wrap; gap: 0 1.5rem; max-height: 12.4rem; margin: 0; padding: 0; overflow-y: auto; list-style: none }
.storage li { display: flex; align-items: center; gap: 0.6rem; min-height: 2.25rem; margin: 0; overflow-wrap: anywhere }
.storage button { flex: none }
.replace-first { max-width: none; margin: 0; overflow-wrap: anywhere }

/* Lists of work */
.with-aside { display: grid; grid-template-columns: minmax(0, 1fr); gap: 2.5rem; align-items: start }
@media (min-width: 60rem) { .with-aside { grid-template-columns: minmax(0, 1fr) 21rem } }
a.credential { color: var(--foreground); font-weight: 600; text-decoration: none }
a.credential:hover { text-decoration: underline }
.all-clear { justify-items: center; align-items: center; padding-block: 3rem; color: var(--muted-foreground); text-align: center }
.all-clear svg { width: 2.25rem; height: 2.25rem }
.key-card { break-inside: avoid }
.key-card .who { display: flex; flex-wrap: wrap; gap: 1rem }
.key-card .who > * { flex: 0 1 min(11.5rem, 47%) }
.key-card .who > .will-need { flex: 1 1 14rem }

/* History, as dots on a line. A version begins at each brass one. */
.timeline { margin: 0; padding: 0; padding-inline-start: 5px; list-style: none; font-size: 0.9rem }
.timeline li { position: relative; margin: 0; padding-inline-start: 1.1rem; padding-bottom: 0.9rem; border-inline-start: 1px solid var(--border); overflow-wrap: anywhere }
.timeline li > * { display: block; margin: 0 }
.timeline li:last-child { padding-bottom: 0; border-color: transparent }
.timeline li::before { content: ""; position: absolute; inset-inline-start: -5px; top: 0.4rem; width: 9px; height: 9px; border-radius: 50%; background: var(--input) }
.timeline .milestone::before { background: var(--brass); box-shadow: 0 0 0 3px color-mix(in srgb, var(--brass) 25%, transparent) }
.timeline .milestone p { font-weight: 600 }

.tally { gap: 0.5rem }
.tally strong { font-size: 1.5rem }
.tally progress { width: 100% }

/* On a phone, a toolbar keeps to one row, and a pair of buttons goes under its text. */
@media (max-width: 30rem) {
  main > header > button:not(.icon) { flex: 1 1 auto; padding-inline: 0.5rem; font-size: 0.875rem }
  main > header > button:not(.icon) svg { display: none }
  main .list > li:has(> .row) { flex-wrap: wrap }
  main .list > li:has(> .row) > div { flex: 1 1 12rem }
}
