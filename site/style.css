@import "stet/look";

/* Ink blue on warm paper. Amber is kept for guests, so that it always means the same thing. */
@palette { color: #2f4fa2; gray: warm }

:root {
  --font-heading: "Iowan Old Style", "Palatino Linotype", Palatino, Charter, Georgia, serif;
  --font-size: 15px;
  --radius: 10px;
  --member: light-dark(#4a69bd, #7f9be6);
  --guest: #f2a81d;
  --guest-text: light-dark(#7d4e00, #ffd584);
  --guest-wash: light-dark(#fff4dc, #3a2b0d);
}

main.flow { --gap: 1.5rem }
main.flow h2, .welcome h2, dialog h2 { font-family: var(--font-heading); font-size: 1.3rem }
.card.stack { --gap: 1rem }
.card.stack > *, .card .stack > *, form > p { margin-block: 0 }
.short-form { max-width: 30rem }
.short-form [role=combobox] { width: 100% }
.field-pair { display: grid; gap: 1rem; grid-template-columns: repeat(auto-fit, minmax(11rem, 1fr)) }
.two-lines { display: grid; overflow-wrap: anywhere }
.two-lines > .address { padding-inline-start: 1em; text-indent: -1em }
.address > span { display: inline-block; text-indent: 0 }
.two-lines > small:not(.warning) { color: var(--muted-foreground) }
.account-link { color: var(--muted-foreground); font-size: .875rem }

.spread { justify-content: space-between }

/* Topics */
.topic { display: grid; gap: 1rem 2.5rem; align-items: start }
@media (min-width: 52rem) { .topic { grid-template-columns: 20rem 1fr } }
.topic h2 a { color: inherit; text-decoration: none }
.topic h2 a:hover { color: var(--primary-text); text-decoration: underline }
.topic > .stack, .badges, .places-cell { --gap: .5rem }
.topic-detail { --table-size: 9rem }
.about { max-width: 42rem; white-space: pre-line }
a.badge { text-decoration: none }
.badge.guest { background: var(--guest); color: #3a2400 }
.badge.offered { background: var(--guest-wash); color: var(--guest-text); border: 1px dashed }
.loan { display: inline-block; padding: .25rem .625rem; border: 1px solid var(--guest); border-radius: var(--radius); background: var(--guest-wash); color: var(--guest-text); font-weight: 500 }
.loan.offered { border-style: dashed; background: none }
.missed, .list small.missed { display: block; color: var(--guest-text); font-weight: 500 }
.list small.missed, .passed-over small { white-space: normal }
.places-cell { overflow-wrap: anywhere }
@media (min-width: 52rem) { .places-cell { padding-block: .375rem } }
.meeting-dates > li { flex-wrap: nowrap; column-gap: .25rem }
.meeting-dates > li > div { min-width: 0 }
.weeks { display: grid; grid-template-columns: repeat(auto-fill, minmax(5.5rem, 1fr)); gap: .5rem }

/* A family's children */
.child > header .badge { margin-inline-end: auto }
.child > header h2 { flex: initial; margin: 0 }
.child .stats dd { font-size: 1.5rem }
.term { display: grid; gap: .5rem 1.5rem; padding-top: 1rem; border-top: 1px solid var(--border) }
.term > .row { --gap: .25rem 1rem }
@media (min-width: 52rem) {
  .term { grid-template-columns: 14rem 1fr; align-items: start }
  .term > .row { flex-direction: column; align-items: start }
}
.term h3 a { color: inherit; text-decoration: none }
.term h3 a:hover { text-decoration: underline }
.days-away > p { margin: 0 }
.stretches { display: flex; flex-wrap: wrap; gap: .5rem; margin: 0; padding: 0; list-style: none }
.stretches li { margin: 0; padding: .25rem .75rem; border: 1px dashed var(--muted-foreground); border-radius: 1rem; background: var(--muted); font-weight: 500 }
.offer { border-color: var(--guest); background: var(--guest-wash) }
.offer p { max-width: 46rem }
.offer .eyebrow { display: flex; align-items: center; gap: .5rem; color: var(--guest-text); font-weight: 600 }
main.flow .offer h2 { font-size: 1.75rem }
.date-chips { display: flex; flex-wrap: wrap; gap: .5rem; margin: 0; padding: 0; list-style: none }
.date-chips li { margin: 0; padding: .25rem .75rem; border: 1px solid var(--guest); border-radius: 1rem; background: var(--card); font-weight: 500 }
.steps { display: grid; grid-template-columns: repeat(auto-fit, minmax(15rem, 1fr)); gap: 1rem; padding: 0; list-style: none; counter-reset: step }
.steps li { display: grid; gap: .5rem; align-content: start; margin: 0; counter-increment: step }
.steps li::before { content: counter(step); display: grid; place-items: center; width: 2rem; height: 2rem; border-radius: 50%; background: var(--primary); color: var(--primary-foreground); font-weight: 600 }
.tiles { display: grid; grid-template-columns: repeat(auto-fill, minmax(8.5rem, 1fr)); gap: .5rem }

/* A leader's first screen */
.steps li.done::before { background: var(--muted); color: var(--muted-foreground) }
.register { margin-top: 2rem; display: grid; gap: 1.5rem 2.5rem; align-items: center }
.register > svg { max-width: 13rem; margin-inline: auto }
.register dl { display: grid; grid-template-columns: max-content 1fr; gap: .5rem 1.5rem; align-items: baseline }
.register dt { color: var(--muted-foreground) }
.register dd { margin: 0 }
@media (min-width: 44rem) { .register { grid-template-columns: 13rem 1fr } }

/* Signing in */
.welcome { display: grid; gap: 2rem 4rem; align-content: center; align-items: center; min-height: 100dvh; max-width: 62rem; margin-inline: auto; padding: 2rem 1.25rem }
.welcome h1 { font-size: clamp(2rem, 5vw, 3rem); line-height: 1.1 }
.welcome figure { display: grid; gap: .75rem; margin: 0 }
.lead { font-size: 1.125rem }
@media (min-width: 52rem) { .welcome { grid-template-columns: 1fr 24rem } }

.sign-in { width: 100%; max-width: 24rem; margin-inline: auto }
.signed-out { visibility: hidden }
.sign-in-again { width: 26rem; border: 0; background: none; box-shadow: none }
.sign-in-again[open] { display: grid; gap: 1rem }
.sign-in-again > .row { order: -1 }
.sign-in-again::backdrop { background: var(--background) }
fieldset[name=code] { display: contents }
