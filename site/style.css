@import "stet/look";

/* Ink blue on warm paper. Amber is kept for guests, so that it always means the same thing. */
@palette { color: #2f4fa2; gray: warm }

:root {
  --font-heading: "Iowan Old Style", "Palatino Linotype", Palatino, Charter, Georgia, serif;
  --radius: 10px;
  --member: light-dark(#4a69bd, #7f9be6);
  --guest: #f2a81d;
  --guest-text: light-dark(#7d4e00, #ffd584);
  --guest-wash: light-dark(#fff4dc, #3a2b0d);
}

.short-form { max-width: 30rem }
.field-pair { display: grid; gap: 1rem; grid-template-columns: repeat(auto-fit, minmax(11rem, 1fr)) }
.two-lines { display: grid }
.two-lines > small:not(.warning) { color: var(--muted-foreground) }
.account-link { color: var(--muted-foreground); font-size: .875rem }

.spread { justify-content: space-between }

/* Topics */
.topic { display: grid; gap: 1rem 2rem; align-items: center }
@media (min-width: 52rem) { .topic { grid-template-columns: 18rem 1fr } }
.topic h2 a { color: inherit; text-decoration: none }
.topic h2 a:hover { color: var(--primary-text); text-decoration: underline }
.topic > .stack, .badges { --gap: .5rem }
.outlook { font-size: .9375rem }
.about { max-width: 42rem; white-space: pre-line }
.badge.guest { background: var(--guest); color: #3a2400 }
.badge.offered { background: var(--guest-wash); color: var(--guest-text); border: 1px dashed }
.weeks { display: grid; grid-template-columns: repeat(auto-fill, minmax(5.5rem, 1fr)); gap: .5rem }

/* A family's children */
.term { display: grid; gap: .5rem }
.term h3 a { color: inherit; text-decoration: none }
.term h3 a:hover { text-decoration: underline }
.tiles { display: grid; grid-template-columns: repeat(auto-fill, minmax(8.75rem, 1fr)); gap: .5rem }

/* Signing in */
.welcome { display: grid; gap: 2rem 4rem; align-content: center; align-items: center; min-height: 100dvh; max-width: 62rem; margin-inline: auto; padding: 2rem 1.25rem }
.welcome h1 { font-size: clamp(2rem, 5vw, 3rem); line-height: 1.1 }
.lead { font-size: 1.125rem }
@media (min-width: 52rem) { .welcome { grid-template-columns: 1fr 24rem } }

.sign-in { width: 100%; max-width: 24rem; margin-inline: auto }
.signed-out { visibility: hidden }
.sign-in-again { width: 26rem; border: 0; background: none; box-shadow: none }
.sign-in-again[open] { display: grid; gap: 1rem }
.sign-in-again > .row { order: -1 }
.sign-in-again::backdrop { background: var(--background) }
fieldset[name=code] { display: contents }
