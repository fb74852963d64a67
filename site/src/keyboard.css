.scroller { overflow-x: auto; padding: 3px }
.keyboard { --quarters: 73; display: grid; grid-template-columns: repeat(var(--quarters), minmax(0, 1fr)); grid-auto-rows: 2.75rem; min-width: calc(var(--quarters) * .56rem) }
.keyboard.with-pad { --quarters: 90 }
.place { display: grid; min-width: 0; padding: 2px }

.cap {
  --ink: var(--muted-foreground);
  position: relative; display: grid; place-items: center; place-content: center; min-width: 0; min-height: 0; padding: 0;
  font-size: .72rem; color: var(--ink); background: var(--background);
  border: 1px solid var(--border); border-bottom-width: 3px; border-radius: 6px;
}
.with-pad .cap { font-size: .64rem }
.held { --ink: var(--background); background: var(--foreground); border-color: var(--foreground); font-weight: 600 }
.team { --ink: var(--primary-text) }
.tool { --ink: var(--tool) }
.team, .tool { font-weight: 700; border-color: var(--ink); background: color-mix(in srgb, var(--ink) 14%, var(--background)) }
.intercepted { --ink: var(--bad); color: var(--background); border-color: var(--ink); background: var(--ink) }
.cap[aria-pressed=true] { box-shadow: 0 0 0 2px var(--ink) }
.sign { position: absolute; top: 1px; right: 1px; width: .7rem; height: .7rem }
.more { position: absolute; right: 3px; bottom: 1px; line-height: 1 }

.caption { display: grid; gap: .4rem; margin-block: .6rem }
.caption p { margin: 0 }
.legend { display: flex; flex-wrap: wrap; gap: .3rem 1.1rem; margin: 0; padding: 0; list-style: none; font-size: .85em; color: var(--muted-foreground) }
.legend li { display: flex; align-items: center; gap: .4rem; margin-block: 0 }
.legend .cap { width: 1rem; height: 1rem; border-radius: 4px }
