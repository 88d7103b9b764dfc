@import "stet/look";

/* The blue and the yellow of Dakar's cars rapides, on sandy grays. */
@palette { color: #14569b; gray: warm }

:root { --radius: 0.75rem; --font-size: 16px }

.field { display: grid; gap: 0.3rem; align-content: start }

.sign-in { width: 100%; max-width: 24rem; margin-inline: auto }
.signed-out { visibility: hidden }
.sign-in-again { width: 26rem; border: 0; background: none; box-shadow: none }
.sign-in-again[open] { display: grid; gap: 1rem }
.sign-in-again > .row { order: -1 }
.sign-in-again::backdrop { background: var(--background) }
fieldset[name=code] { display: contents }

/* A household's request */
.measurer { border: 0; padding: 0; margin-top: -0.5rem }
.measurer summary { color: var(--primary-text); font-size: 0.9rem; padding-block: 0.25rem }
.measurer .sides { display: grid; grid-template-columns: repeat(3, 1fr); gap: 0.5rem; margin-block: 0.5rem; align-items: end }

.facts { display: grid; gap: 0.6rem }
.facts > div { display: flex; justify-content: space-between; gap: 1rem }
.facts dt { color: var(--muted-foreground); flex: none }
.facts dd { font-weight: 550; text-align: end; overflow-wrap: anywhere }
