@import "stet/look";

@palette { color: #17458f }

:root { --ball: #ffd83d }

/* A name may be one long word, and may turn up in any sentence. */
body { overflow-wrap: anywhere }

.ball { display: inline-block; flex: none; width: 1.25em; height: 1.25em; border-radius: 50%; background: radial-gradient(circle at 35% 30%, #fff3ad, var(--ball) 45%, #d9a400) }
.club-bar, .club-bar > nav { background: #11305f }
.club-bar { border-color: transparent; color: #fff }
.club-bar > nav a { color: #cfdcf3 }
.club-bar > nav a[aria-current], .club-bar > nav a:hover { background: #ffffff24; color: #fff }
.club-bar > nav a[aria-current] svg { color: var(--ball) }
.club-bar .avatar { background: #fff; color: #11305f }
.account-name { max-width: 16vw; overflow: hidden; text-overflow: ellipsis }
@media (40rem < width < 62rem) {
  .brand-name { display: none }
}

main form, main .alert { max-width: none }

body:has(main > .sign-in) { min-height: 100dvh; background: repeating-linear-gradient(#2c6e49 0 4rem, #2f754e 4rem 8rem) }
.sign-in .ball { font-size: 2rem }

.sign-in { width: 100%; max-width: 24rem; margin-inline: auto; background: var(--background) }
main > .sign-in { margin-top: 8vh }
.signed-out { visibility: hidden }
.sign-in-again { width: 26rem; border: 0; background: none; box-shadow: none }
.sign-in-again[open] { display: grid; gap: 1rem }
.sign-in-again > .row { order: -1 }
.sign-in-again::backdrop { background: var(--background) }

/* The field stays in view beside a list, and is no taller than the window. */
.beside-field { display: grid; gap: 2rem; align-items: start; grid-template-columns: minmax(0, 1fr) }
.field-column { width: 100%; max-width: 30rem; margin-inline: auto; outline: 0; scroll-margin-top: 4.5rem }
@media (min-width: 56rem) {
  .beside-field { grid-template-columns: clamp(21rem, 56vh, 30rem) minmax(0, 1fr); gap: 2.5rem }
  .beside-field.field-last { grid-template-columns: minmax(0, 1fr) 24rem }
  .field-column { position: sticky; top: 4.5rem }
}
.panels { gap: 1.75rem }
.panels > section { gap: .7rem }
.panels > section > * { margin-block: 0 }
.written { white-space: pre-wrap }
.list .sender { white-space: normal }
.subheading { margin-top: 1.25rem }

.badge.needed { border-color: transparent; background: var(--ball); color: #14213a }
.fit { gap: .6rem }
.fit > *, .fit h2 { margin: 0 }
.fit.is-needed { border-color: var(--ball); background: color-mix(in srgb, var(--ball) 13%, var(--background)) }
.needed-card { display: grid; grid-template-columns: minmax(0, 1fr) auto; gap: .6rem 1rem; align-items: start; padding: .9rem 1.1rem }
.needed-card > * { margin: 0 }
.needed-card > :nth-child(even) { justify-self: end }
.needed-card > button { align-self: end }
.needed-card.shown { outline: 2px solid var(--primary) }
@media (max-width: 36rem) {
  .needed-card { grid-template-columns: minmax(0, 1fr) }
  .needed-card > :nth-child(even) { justify-self: start }
}

.player-heading .row { --gap: .15rem .6rem }
.player-name { color: inherit; font-weight: 600; text-decoration: none }
.player-name:hover { text-decoration: underline }
.codes { display: inline-flex; flex-wrap: wrap; gap: .25rem }
.code { min-width: 1.8rem; padding: 0 .3rem; border: 1px solid var(--input); border-radius: 1rem; font-size: .72rem; font-weight: 600; line-height: 1.6; text-align: center }
.code.best { border-color: var(--primary); background: var(--primary); color: var(--primary-foreground) }

.steps { display: grid; gap: .2rem; margin: 0; padding: 0; list-style: none }
.steps li { position: relative; margin: 0; padding-inline-start: 1.15rem }
.steps li::before { content: ""; position: absolute; inset-inline-start: 0; top: .45em; width: .6rem; height: .6rem; border-radius: 50%; background: #c8471d }
.steps .arrival::before { background: var(--ball); box-shadow: inset 0 0 0 1px #0005 }

.lineup { gap: .75rem }
.lineup > *, .lineup p, .lineup-question .outcome p { margin: 0 }
.lineup select { min-width: 0 }

/* The buttons stay in view, and only the changes and the field scroll. */
.lineup-question[open] { display: flex; flex-direction: column; margin: auto }
.lineup-question .outcome { overflow-y: auto }
.lineup-question .outcome .stack { gap: .4rem }
.lineup-question .new-field { width: 100%; max-width: 21rem; margin-inline: auto }
.emptied { font-weight: 600 }

.field-pair { display: grid; grid-template-columns: repeat(auto-fit, minmax(10rem, 1fr)); gap: 1rem; align-items: start }
.position-choices { display: grid; grid-template-columns: repeat(auto-fill, minmax(9.5rem, 1fr)); gap: .6rem }

.conversation { padding-top: .4rem; display: grid; grid-template-columns: auto minmax(0, 1fr) auto; gap: .75rem; align-items: start }
.picks > li { flex-wrap: wrap }
.picks input { margin-top: .3rem }
.picks > li > .row { margin-inline-start: 1.75rem }
.picks .player-heading { flex: 1 1 14rem }

.lanes { display: grid; grid-template-columns: repeat(auto-fit, minmax(min(17rem, 100%), 1fr)); gap: 1rem }
.lanes > section { justify-content: start; align-content: start; gap: .75rem; padding: 1rem; border-radius: calc(var(--radius) * 1.6); background: var(--muted) }
.lanes .card { gap: .6rem; padding: .9rem; background: var(--background) }
.lanes .card > * { margin: 0 }

.history { margin: 0; padding: 0; list-style: none }
.history li { display: flex; justify-content: space-between; gap: 1rem; margin: 0; padding: .3rem 0 .3rem .9rem; border-inline-start: 2px solid var(--border) }
.history time { flex: none }
