ul { margin: 0; padding: 0; list-style: none }
.goals { display: grid; gap: 5px }
.goals li { display: flex; align-items: center; gap: 9px; line-height: 1.2 }
.goals b { margin-left: auto; color: var(--tomato); font-size: 0.85rem; white-space: nowrap }
.goals .met b { color: var(--leaf) }
.no-ribbon { margin: 5px 0 0; color: var(--faded-ink); font-size: 0.85rem; font-style: italic; line-height: 1.25 }
.ribbon { flex: none; width: 22px; fill: #d9cdb2; stroke: #d9cdb2 }
.boss { fill: var(--pale-paper); stroke: none }
.won .ribbon { fill: #3f6fc0; stroke: #3f6fc0 }
.won .boss { fill: var(--marigold) }
.tally { display: flex; justify-content: space-around }
.tally li { display: grid; grid-template-columns: auto auto; place-items: center; justify-content: center; gap: 0 4px }
.tally svg { width: 36px }
.tally b { font: 700 1.7rem var(--font-heading) }
.tally span { grid-column: span 2; font-size: 0.9rem }
