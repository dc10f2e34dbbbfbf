.diagram { display: grid; gap: .6rem; margin: 0 }
svg { width: 100%; height: auto; border-radius: var(--radius); background: var(--land) }
text { fill: var(--muted-foreground); font-size: 16px; text-anchor: middle; dominant-baseline: central }
.main-street { text-anchor: end }
.group-name { fill: #fff; font-size: 13px; font-weight: 600 }

line { stroke: light-dark(#d9d4c6, #34332e); stroke-width: 14 }
line.coordinated { stroke: var(--asphalt); stroke-width: 20 }
.park rect { fill: light-dark(#d3e4c3, #24351f) }
.park text { fill: light-dark(#46652f, #a3c58a); font-style: italic }

.signal { text-decoration: none }
.signal rect { fill: var(--use-fill); stroke: var(--use-edge); stroke-width: 2.5; transition: fill .2s }
.signal text { fill: var(--use-ink); font-size: 17px; font-weight: 700 }
.signal:hover rect, .signal:focus-visible rect { stroke-width: 5 }
.signal.clashing rect { stroke: var(--clash); stroke-width: 4 }
.signal rect.origin { fill: var(--land); stroke: var(--foreground); stroke-width: 2 }
.clash-badge { fill: var(--clash); stroke: var(--land); stroke-width: 2 }
path { stroke: #fff; stroke-width: 2.5; stroke-linecap: round }

figcaption { display: flex; flex-wrap: wrap; gap: .25rem 1rem; color: var(--muted-foreground); font-size: .8rem }
