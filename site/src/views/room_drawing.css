svg { display: block; width: 100%; user-select: none }
rect { vector-effect: non-scaling-stroke }
text { text-anchor: middle; dominant-baseline: central }

.hung { stroke: #fffaf077; stroke-width: 0.75; cursor: pointer }
.hung.bare { fill: #e4d9c6; stroke: #b9ae97 }
.cut-away { fill: var(--fate); fill-opacity: 0.6; pointer-events: none }
.wall { fill: none; stroke: var(--card); stroke-width: 4; pointer-events: none }
.wall-name { fill: var(--muted-foreground) }
.sliver { fill: var(--sliver); pointer-events: none }
.sliver rect { fill-opacity: 0.5; stroke: var(--sliver); stroke-width: 1.5 }
.plumb { stroke: var(--plumb); stroke-width: 2; stroke-dasharray: 7 4; vector-effect: non-scaling-stroke; pointer-events: none }
.highlight { fill: none; stroke: var(--picked); stroke-width: 3; pointer-events: none }

.number { pointer-events: none }
.number.picked { --tag: var(--picked) }
.number rect { fill: var(--tag) }
.number text { fill: var(--ink); font-weight: 650 }
.number.bare text { fill: #b4441a }
