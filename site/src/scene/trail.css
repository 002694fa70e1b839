.edging, .way { fill: none; stroke-linecap: round; stroke-linejoin: round }
.edging { stroke: var(--pale-paper); stroke-width: 14 }
.way { stroke: var(--tomato); stroke-width: 8 }
.picking { stroke-dasharray: 1 13 }
.arrow, circle { fill: var(--tomato); stroke: var(--pale-paper); stroke-width: 3.5; stroke-linejoin: round }
text { fill: white; font: 700 25px var(--font-heading); text-anchor: middle }
.frame { fill: none; stroke: var(--verdict); stroke-width: 7 }
.tag { fill: var(--verdict) }
.verdict-frame text { font: 700 22px var(--font-sans) }
