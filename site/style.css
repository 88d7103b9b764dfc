@import "stet/look";

/* The blue and the yellow of Dakar's cars rapides, on sandy grays. */
@palette { color: #14569b; gray: warm }

:root {
  --radius: 0.75rem;
  --font-size: 16px;
  --spacing: 4.5px;
  --blue: light-dark(#14569b, #1b5a9c);
  --yellow: #fbc531;
  --metal: light-dark(#39424e, #8793a3);
}

.brand { line-height: 1.1 }
form.card { max-width: none }
main.narrow { max-width: 40rem }
.field { display: grid; gap: 0.3rem; align-content: start }

.sign-in { width: 100%; max-width: 24rem; margin-inline: auto }
.signed-out { visibility: hidden }
.sign-in-again { width: 26rem; border: 0; background: none; box-shadow: none }
.sign-in-again[open] { display: grid; gap: 1rem }
.sign-in-again > .row { order: -1 }
.sign-in-again::backdrop { background: var(--background) }
fieldset[name=code] { display: contents }
.sign-in button { width: 100% }
.sign-in form a { text-align: center }

/* A main column with a narrower one beside it, if there's room. */
.with-side { display: grid; grid-template-columns: minmax(0, 1fr); gap: 1.25rem; align-items: start }
@media (min-width: 52rem) { .with-side { grid-template-columns: minmax(0, 3fr) minmax(0, 2fr) } }

/* Three figures fit across a phone. */
@media (max-width: 40rem) {
  .stats { display: grid; grid-template-columns: repeat(3, 1fr); gap: 0.75rem }
  .stats > div { display: grid; grid-template-rows: subgrid; grid-row: span 3; gap: 0.1rem }
  .stats dt { font-size: 0.85rem }
  .stats dt + dd { font-size: 1.3rem }
}

/* A household's request */
.measurer { border: 0; padding: 0; margin-top: -0.5rem }
.measurer summary { color: var(--primary-text); font-size: 0.9rem; padding-block: 0.25rem }
.measurer .sides { display: grid; grid-template-columns: repeat(3, 1fr); gap: 0.5rem; margin-block: 0.5rem; align-items: end }

.facts { display: grid; gap: 0.6rem }
.facts > div { display: flex; align-items: baseline; justify-content: space-between; gap: 1rem }
.facts dt { color: var(--muted-foreground); flex: none }
.facts dd { margin: 0; font-weight: 550; text-align: end; overflow-wrap: anywhere }

/* A household's share */
.hero { display: grid; gap: 0.4rem; padding: clamp(1.25rem, 4vw, 2rem); border: 0; border-radius: 1.25rem; color: white; background: var(--blue) }
.hero > * { margin: 0; max-width: none }
.hero h1 { font-size: 1.35rem; color: inherit }
.hero .place { display: flex; align-items: center; gap: 0.35rem; font-weight: 600; color: #cfe2f7 }
.hero .amount { font-size: clamp(2.75rem, 11vw, 4rem); font-weight: 750; line-height: 1.1; letter-spacing: -0.02em; color: var(--yellow) }
.hero .verdict { display: flex; gap: 0.6rem; margin-top: 0.75rem; padding: 0.75rem 1rem; border-radius: var(--radius); background: #ffffff1f }
.hero .verdict svg { flex: none; margin-top: 0.2em }
.hero .need { margin-top: 0.5rem; font-weight: 600 }
.hero .may-regroup { margin-top: 0.5rem; font-size: 0.9rem }
.hero .button { justify-self: start; margin-top: 0.5rem; color: #14569b; background: white }
.hero .verdict.over { color: #5c2208; background: #ffe4cc; font-weight: 550 }

.portions .own, .portions .total { font-weight: 650 }
.portions > li:not(.total)::before { content: ""; flex: none; align-self: center; width: 0.8rem; height: 0.8rem; border-radius: 0.25rem; background: var(--blue) }
.portions > li.own:not(.total)::before { background: var(--yellow) }
.history .list > li { align-items: center }

/* The operator's screens */
.back { display: inline-flex; align-items: center; gap: 0.35rem; width: fit-content; text-decoration: none }
.back + * { margin-top: 0.5rem }
.tiles { display: grid; grid-template-columns: repeat(auto-fill, minmax(min(100%, 19rem), 1fr)); gap: 1rem }
.tile { align-content: start; color: inherit; text-decoration: none }
.tile:hover { border-color: var(--primary) }
.tile .row { flex-wrap: nowrap }
.load-state { justify-content: space-between }

.load-body { display: grid; gap: 1.25rem 2rem; align-items: start; grid-template-columns: minmax(0, 1fr) }
@media (min-width: 70rem) { .load-body { grid-template-columns: 17rem minmax(0, 1fr) } }

.suggestion { border: 2px solid var(--primary) }
.passes-over { gap: 0.5rem 1.25rem }

.household { display: grid; overflow-wrap: anywhere }
.household-name { display: flex; flex-wrap: wrap; align-items: center; gap: 0.15rem 0.5rem; overflow-wrap: anywhere }
.household small { white-space: normal; color: var(--muted-foreground); font-weight: 400 }
.phone { white-space: nowrap }

.decision { max-width: none; display: flex; flex-flow: row wrap; align-items: end; justify-content: end; gap: 0.75rem }
.decision > div { flex: 1 1 9rem; max-width: 13rem }
.decision > button { align-self: end; margin: 0 }
.decision > .form-error { flex: 1 0 100% }
.review { padding: 1rem 1.25rem }
.review p { flex: 1 1 18rem }
.earlier { display: block; color: var(--muted-foreground) }
.set-aside li { flex-wrap: wrap; align-items: center }
.set-aside .row { flex: none; margin-inline-start: auto }
.set-aside .household { flex: 1 1 14rem }
.asking { white-space: normal; text-align: start; font-weight: 400 }

/* Trips */
.trip-buttons { flex-direction: row-reverse }
@media (max-width: 40rem) { .trip-buttons { flex-direction: row; width: 100% } .trip-buttons > * { flex: 1 } }
.trip { flex-wrap: nowrap; gap: 1rem }
.calendar { flex: none; display: grid; justify-items: center; min-width: 3.75rem; padding: 0.4rem; border-radius: var(--radius); line-height: 1.2; color: white; background: var(--blue) }
.calendar strong { font-size: 1.5rem; color: var(--yellow) }
.calendar small { color: inherit }
.disabled-account { display: block; font-size: 0.875rem }
@media print { .back, main header .row { display: none } }

/* The welcome screen */
.welcome { display: grid; gap: 2rem 4rem; max-width: 66rem; margin-inline: auto; padding: 1.5rem 1rem 3rem; align-items: center }
.welcome > .stack h1 { font-size: clamp(1.9rem, 5vw, 2.9rem); line-height: 1.1 }
.welcome .tanker { margin-inline: 0 }
.eyebrow p { flex: 1 }
.eyebrow { flex-wrap: nowrap; font-weight: 650; color: var(--primary-text) }
.steps { display: grid; gap: 1.25rem 2rem; margin: 0; padding: 0; list-style: none; counter-reset: step }
.steps li { display: flex; gap: 0.75rem; margin: 0; counter-increment: step }
.steps li::before { content: counter(step); flex: none; display: grid; place-content: center; width: 2rem; height: 2rem; border-radius: 50%; font-weight: 700; color: #2b1d00; background: var(--yellow) }

@media (min-width: 52rem) {
  .welcome { grid-template-columns: 1fr 24rem; gap: 3rem 4rem; padding: 3rem 2rem; min-height: 100dvh; align-content: center }
  .steps { grid-column: 1 / -1; grid-template-columns: repeat(3, 1fr) }
}
