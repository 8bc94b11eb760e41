/* A border would change the frame's shape, and a drag relies on the drawing filling its width. */
.frame { position: relative; width: 100%; min-height: 14rem; overflow: hidden; outline: 1px solid var(--border); outline-offset: -1px; border-radius: var(--radius); background: var(--card) }
svg { display: block; width: 100%; user-select: none }
rect { vector-effect: non-scaling-stroke }
text { text-anchor: middle; dominant-baseline: central }

.hung { stroke: #fffaf077; stroke-width: 0.75 }
.cut-away { fill: var(--fate); fill-opacity: 0.6; pointer-events: none }
.wall { fill: none; stroke: var(--card); stroke-width: 4; pointer-events: none }
.wall-name { fill: var(--muted-foreground) }

.number { pointer-events: none }
.number rect { fill: var(--tag) }
.number text { fill: var(--ink); font-weight: 650 }

.hung { cursor: pointer }
.number.picked { --tag: var(--picked) }
.highlight { fill: none; stroke: var(--picked); stroke-width: 3; pointer-events: none }

.caption { margin: 0 }
.caption .tag { --tag: var(--picked); padding-block: 0.15em }

.hung.bare { fill: #e4d9c6; stroke: #b9ae97 }
.number.bare text { fill: #b4441a }

@media print { .caption, label, .frame :global(button) { display: none } }
