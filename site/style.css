@import "stet/look";

/* The build works out the page's colors from this one. `stet doc PAGE-PARTS.look` has the other settings, and the classes. */
@palette { color: #2f6b3c; gray: warm }

:root { --font-heading: "Iowan Old Style", "Palatino Linotype", Charter, Georgia, serif }

/* The frames */
.brand { font-family: var(--font-heading) }
.porch { padding-block-start: 10vh; max-width: 28rem }
.porch > .brand { display: grid; justify-items: center; gap: .5rem; font-size: 1.75rem; color: var(--primary-text); text-decoration: none }
.porch > .brand svg { width: 3.5rem; height: 3.5rem; stroke-width: 1.5 }
.account { flex-wrap: nowrap; justify-content: space-between }
.account > a { display: flex; align-items: center; gap: .5rem; min-width: 0; color: inherit; text-decoration: none }
.flow > .stats { margin-block-end: 1.75rem }
.card.stack > p, .review > .stats, .birthday > p { max-width: none; margin: 0 }
.review { --gap: .75rem }
.returns, .returns > li, .replaced { display: grid; gap: .375rem; max-width: none; margin: 0; list-style: none }
.returns { gap: .75rem }
:is(.returns, .replaced) p { max-width: none; margin: 0 }
:is(.returns, .replaced) .quoted { border-color: var(--warning-mark) }
.funds { grid-template-columns: repeat(auto-fit, minmax(min(15rem, 100%), 1fr)) } /* with room for a billion dollars */

/* Forms */
.form-dialog { width: 32rem }
.form-dialog form > p { margin: 0 }
.short-form { max-width: 28rem }
.field { display: grid; gap: .25rem; align-content: start }
.side-by-side { display: grid; grid-auto-flow: column; grid-auto-columns: minmax(0, 1fr); gap: .75rem }

/* A name, with a line of small print under it */
.titled { display: grid; justify-items: start }
.titled .badge { margin-block-start: .25rem }
.titled small { color: var(--muted-foreground); font-weight: normal }

/* A group and its three birthdays */
.birthdays { display: grid; grid-template-columns: repeat(auto-fit, minmax(14rem, 1fr)); gap: .75rem; margin: 0; padding: 0; list-style: none }
.birthday { display: flex; flex-direction: column; align-items: start; gap: .375rem; margin: 0; padding: .875rem 1rem; border: 1px solid var(--border); border-radius: var(--radius) }
.birthday.accepted { border-color: transparent; background: color-mix(in oklab, var(--primary) 8%, var(--card)) }
.birthday > .row { align-self: stretch; align-items: start; justify-content: space-between; margin-block-end: .25rem }
.birthday > button { margin-block-start: auto }
.approval { display: grid; justify-items: start; gap: .5rem }
.approval > p { margin: 0 }
.group { scroll-margin-block: 4.5rem }
.grove { display: flex; gap: 1px; color: var(--border) }
.grove svg { width: 1.125rem; height: 1.125rem; fill: currentColor }
.grove .living { color: var(--muted-foreground) }
.accepted .grove .living { color: var(--primary-text) }
.alive b { font: 600 1.625rem/1.1 var(--font-heading) }
.worth { color: var(--muted-foreground) }
.accepted .worth { color: inherit }
.quoted { padding-inline-start: .625rem; border-inline-start: 2px solid var(--border); white-space: pre-line; overflow-wrap: anywhere }
.thumbnail { align-self: start; justify-self: start; width: auto; cursor: zoom-in }
.thumbnail img { display: block; width: 7rem; height: 4.5rem; border-radius: var(--radius); object-fit: cover }
.photo-dialog { width: 60rem }
.photo-frame { position: relative; height: 65dvh }
.history .quoted { margin-block-start: .375rem }

/* The list of partners has many columns, and its Edit buttons stay in sight if it has to scroll */
@media (min-width: 48rem) {
  .partners :is(th, td):not(:first-child) { padding-inline: .375rem }
  .partners :is(th, td):last-child { position: sticky; inset-inline-end: 0; background: var(--background) }
}

/* The overview */
.flow > .alert { max-width: none; margin-block-end: 1.25rem }
.dashboard { display: grid; gap: 1rem; align-items: start }
.dashboard > .stack { --gap: 1rem; min-width: 0 }
@media (min-width: 68rem) {
  .dashboard { grid-template-columns: minmax(0, 1fr) 23rem }
  .dashboard > :first-child { order: 1 }
}
.next-counts a { color: inherit; font-weight: 600; text-decoration: none }
.next-counts a:hover { text-decoration: underline }
.next-counts small { white-space: normal }
.grant-bar { display: flex; height: 1.25rem; overflow: hidden; border-radius: var(--radius) }
.grant-bar > div { background: var(--part) }
.grant-parts { display: grid; grid-template-columns: repeat(auto-fit, minmax(7.5rem, 1fr)); gap: .75rem; margin: 0 }
.grant-parts > div { display: block }
.grant-parts dt { color: var(--muted-foreground); font-size: .8125rem }
.grant-parts dt::before { content: ""; display: inline-block; width: .625rem; height: .625rem; margin-inline-end: .375rem; border-radius: 2px; background: var(--part) }
.grant-parts dd { margin: 0; font-weight: 600 }
.part-paid { --part: var(--primary) }
.part-owed { --part: var(--warning-mark) }
.part-attainable { --part: color-mix(in oklab, var(--primary) 42%, white) }
.part-lost { --part: var(--border) }

/* Signing in */
.sign-in { width: 100%; max-width: 24rem; margin-inline: auto }
.signed-out { visibility: hidden }
.sign-in-again { width: 26rem; border: 0; background: none; box-shadow: none }
.sign-in-again[open] { display: grid; gap: 1rem }
.sign-in-again > .row { order: -1 }
.sign-in-again::backdrop { background: var(--background) }
fieldset[name=code] { display: contents }
