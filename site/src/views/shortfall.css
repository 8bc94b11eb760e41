section { break-inside: avoid; container-type: inline-size }
p { max-width: 48rem }

.bar { display: flex; height: 2.5rem; border-radius: 3px; overflow: hidden }
.bar div { flex-basis: 0; background: var(--fate) }
.ticks { display: flex; margin-top: 0.25rem; color: var(--muted-foreground); font-size: 0.75rem; text-align: center }
.ticks span { flex: 1; min-width: 0; white-space: nowrap }
.ticks span::before { content: ""; display: block; height: 0.35rem; margin: 0 1px 0.15rem; border: 1px solid; border-top: 0 }
.ticks .missed { color: var(--missed); font-weight: 700 }

ul { margin: 0; padding: 0; list-style: none }
li { display: grid; grid-template: "title reason distance share" / 10.5rem 1fr 5.5rem 5.5rem; gap: 0 0.75rem; margin: 0; padding-block: 0.45rem; border-bottom: 1px solid var(--border) }
.reason { grid-area: reason; color: var(--muted-foreground) }
.distance { grid-area: distance }
.share { grid-area: share }
.distance, .share { text-align: end; font-variant-numeric: tabular-nums }
.total { border-top: 1px solid; border-bottom: 0 }

@container (width < 40rem) {
  li { grid-template: "title distance share" "reason reason reason" / 1fr auto 4.5rem }
}
