header .row { gap: 0.2rem 1rem }
ol { display: grid; grid-template-columns: minmax(0, 1fr); gap: 0.6rem; margin: 0; padding: 0; list-style: none }
.roll { display: flex; flex-wrap: wrap; align-items: baseline; justify-content: space-between; gap: 0.15rem 1rem; margin: 0; break-inside: avoid }
h3 { font-size: 0.8125rem }
.end { color: var(--muted-foreground); font-size: 0.75rem; font-weight: 400 }
.sum { margin: 0; color: var(--muted-foreground); font-size: 0.75rem; font-variant-numeric: tabular-nums }

.paper { position: relative; display: flex; width: 100%; min-height: 1.9rem; aspect-ratio: 20; border-radius: 3px; overflow: hidden }
svg { position: absolute; width: 100%; height: 100% }

/* A stretch has no padding or border, so that its width is exactly its share of the roll. */
.stretch { position: relative; flex: none; display: flex; align-items: center; justify-content: center; min-height: 0; padding: 0; border: 0; border-radius: 0; container-type: inline-size; font-size: 0.75rem }
small { color: var(--ink); font-size: 0.7rem; font-weight: 400; white-space: nowrap }

.cut { background: none; box-shadow: inset 1px 0 var(--tag), inset -1px 0 var(--tag); outline-offset: -3px; cursor: pointer }
.cut:focus-visible { outline-color: var(--tag) }
.cut[aria-pressed="true"] { --tag: var(--picked); box-shadow: inset 0 0 0 3px var(--picked) }
.waste { background: repeating-linear-gradient(135deg, #fff7 0 4px, #fff4 4px 8px) var(--fate) }

@container (width < 6.5rem) { .tag small { display: none } }
@container (width < 2.7rem) { .waste small { display: none } }
@container (width < 1.8rem) { .tag { padding: 0 0.1em; font-size: 0.6rem; line-height: 1.1; rotate: -90deg } }
