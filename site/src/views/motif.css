.ground { fill: var(--paper-ground) }
.stripe { fill: var(--paper-leaf); opacity: 0.45 }
.vine { fill: none; stroke: var(--paper-leaf) }
.leaves { fill: var(--paper-leaf) }
.bloom { fill: var(--paper-bloom) }
.bud, .heart { fill: var(--paper-bud) }
