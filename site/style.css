@import "stet/look";

@palette { color: #3452d1; gray: cool }

:root { --radius: 8px; --font-size: 15px }

.lobby { display: grid; align-content: start; gap: 1.25rem; width: min(26rem, 100% - 2rem); margin-inline: auto; padding-block: 8vh 2rem }

/* A tree or a list at the side, and the item that's open beside it. */
.with-side { display: grid; grid-template-columns: var(--side, 15rem) minmax(0, 1fr); gap: 2rem; align-items: start }
.with-side.arranging { --side: 22rem }
@media (max-width: 56rem) { .with-side { grid-template-columns: minmax(0, 1fr); gap: 1.25rem } }

label [role=combobox] { width: 100% }

.add-row { display: flex; flex-wrap: wrap; gap: .75rem; align-items: start }
.add-row > div { flex: 1 1 12rem }
.add-row > button { min-width: 7rem; margin-top: 1.7rem }

.sign-in { width: 100%; max-width: 24rem; margin-inline: auto }
.signed-out { visibility: hidden }
.sign-in-again { width: 26rem; border: 0; background: none; box-shadow: none }
.sign-in-again[open] { display: grid; gap: 1rem }
.sign-in-again > .row { order: -1 }
.sign-in-again::backdrop { background: var(--background) }

.with-aside { display: grid; grid-template-columns: minmax(0, 1.7fr) minmax(0, 1fr); gap: 2.5rem; align-items: start }
.with-aside.even { grid-template-columns: minmax(0, 1fr) minmax(0, 1.1fr) }
@media (max-width: 56rem) { .with-aside, .with-aside.even { grid-template-columns: minmax(0, 1fr) } }

/* Text that someone typed, with their line breaks. */
.written { white-space: pre-wrap; overflow-wrap: anywhere }

/* Assistive tools have a color of their own, wherever they appear. */
:root { --tool: light-dark(#8a2a9e, #e2a4f0) }
.tool-name { display: inline-flex; align-items: baseline; gap: .35em; color: var(--tool); font-weight: 550 }
.tool-name svg { align-self: center }

/* Key caps */
kbd.keys { all: unset; display: inline-flex; flex-wrap: wrap; align-items: center; gap: .3em .5em }
.keys .combination { display: inline-flex; flex-wrap: wrap; align-items: center; gap: .2em }
.keys :is(.plus, .then) { color: var(--muted-foreground); font-size: .8em }
.keys kbd {
  all: unset; box-sizing: border-box; min-width: 1.9em; padding: .15em .5em; text-align: center;
  font-size: .88em; font-weight: 600; line-height: 1.5; color: var(--foreground); background: var(--card);
  border: 1px solid color-mix(in srgb, var(--foreground) 28%, transparent); border-bottom-width: .2em; border-radius: .4em;
}
.keys .marked kbd { color: var(--mark); border-color: var(--mark); background: color-mix(in srgb, var(--mark) 8%, var(--card)) }
.showcase > .keys { font-size: clamp(1.2rem, 4vw, 1.9rem) }

.listening { color: var(--primary-text); font-weight: 600 }

/* Verdicts */
:root { --good: light-dark(#136c34, #6fdc96); --wary: light-dark(#8a5200, #f5bd5c); --bad: light-dark(#b4231c, #ff9a90) }
.verdict {
  --mark: var(--muted-foreground);
  display: flex; gap: .75rem; padding: .9rem 1.1rem; border-radius: var(--radius); color: var(--mark);
  background: color-mix(in srgb, var(--mark) 9%, var(--background));
}
.verdict.success { --mark: var(--good) }
.verdict.warning { --mark: var(--wary) }
.verdict.danger { --mark: var(--bad) }
.verdict.primary { --mark: var(--primary-text) }
.verdict svg { flex: none; width: 1.4rem; height: 1.4rem }
.verdict p { color: var(--foreground) }

.conflict { --mark: var(--bad); margin: 0; border: 1px solid var(--border); border-radius: var(--radius) }
.conflict.competing { --mark: var(--wary) }
.conflict dl { display: grid; grid-template-columns: min(11rem, 32%) 1fr; gap: .6rem 1rem; align-items: center; margin: 0; padding: 1rem 1.1rem }
.conflict :is(dt, dd) { margin: 0; overflow-wrap: anywhere }
.conflict figcaption { margin: 0; padding: .7rem 1.1rem; border-top: 1px solid var(--border); color: var(--foreground); font-size: .95em }

/* An answer about earlier keys fades if the new one is slow to come. */
.stale { opacity: .4; transition: opacity .2s .3s }

.history { display: grid; gap: 1rem; margin: 0; padding: 0; list-style: none }
.history li { display: grid; grid-template-columns: auto minmax(0, 1fr); gap: .7rem; margin: 0 }
.history p { margin: 0 }
.history time { color: var(--muted-foreground); font-size: .85em; white-space: nowrap }

/* What's said about a draft takes no room in its form while there's nothing to say. */
.draft-status:not([hidden]) { display: contents }

/* A long pasted list scrolls, so that the form's buttons stay near. */
form.pasting { max-width: none }
textarea.pasted { min-height: 14rem; max-height: 50vh; tab-size: 12 }

/* The list of proposals */
.tally { display: grid; grid-template-columns: repeat(auto-fit, minmax(10.5rem, 1fr)); gap: .75rem }
.tally > button { display: grid; justify-content: start; justify-items: start; gap: .3rem; padding: .7rem .9rem; border: 1px solid var(--border); border-radius: var(--radius); background: var(--card) }
.tally > button:hover { border-color: var(--muted-foreground) }
.tally > button[aria-pressed=true] { border-color: var(--primary); box-shadow: 0 0 0 1px var(--primary) }
.tally b { font-size: 1.7rem; line-height: 1.2; font-variant-numeric: tabular-nums }
.tickable { display: flex; align-items: center; gap: .75rem }
.tickable > input { flex: none }
.refusal { display: grid; gap: .4rem; overflow-wrap: anywhere }
.refusal ul { margin: 0 }
.two-lines { display: grid; justify-items: start; padding-block: .2rem }
.two-lines a { font-weight: 550 }
.two-lines small { color: var(--muted-foreground) }

.tool-list { display: grid; gap: .25rem }
.tool-list a { padding: .5rem .75rem; border-radius: var(--radius); color: inherit; font-weight: 550; text-decoration: none }
.tool-list a:hover, .tool-list a[aria-current] { background: var(--muted) }
.tool-list a[aria-current] { color: var(--tool) }
.tool-list small { font-weight: normal }

.side-tree { position: sticky; top: 5rem; max-height: 75vh }
@media (max-width: 56rem) { .side-tree { position: static; max-height: 11rem; border: 1px solid var(--border); border-radius: var(--radius) } }

.steps { display: grid; grid-template-columns: repeat(auto-fit, minmax(15rem, 1fr)); gap: 1rem; padding: 0; list-style: none; counter-reset: step }
.steps li { display: grid; align-content: start; gap: .4rem; margin: 0 }
.steps li::before { counter-increment: step; content: counter(step); font-size: 2rem; font-weight: 700; color: var(--primary-text) }
