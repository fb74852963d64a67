@import "stet/look";

@palette { color: #3452d1; gray: cool }

:root { --radius: 8px; --font-size: 15px }

.lobby { display: grid; align-content: start; gap: 1.25rem; width: min(26rem, 100% - 2rem); margin: 8vh auto 2rem }

/* A tree or a list at the side, and the item that's open beside it. */
.with-side { display: grid; grid-template-columns: var(--side, 15rem) minmax(0, 1fr); gap: 2rem; align-items: start }
@media (max-width: 56rem) { .with-side { grid-template-columns: minmax(0, 1fr); gap: 1.25rem } }

.add-row { display: flex; flex-wrap: wrap; gap: .75rem; align-items: start }
.add-row > div { flex: 1 1 12rem }
.add-row > button { margin-top: 1.7rem }

.sign-in { width: 100%; max-width: 24rem; margin-inline: auto }
.signed-out { visibility: hidden }
.sign-in-again { width: 26rem; border: 0; background: none; box-shadow: none }
.sign-in-again[open] { display: grid; gap: 1rem }
.sign-in-again > .row { order: -1 }
.sign-in-again::backdrop { background: var(--background) }
fieldset[name=code] { display: contents }
.arranging { --side: 22rem }
