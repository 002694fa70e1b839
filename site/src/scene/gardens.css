text { fill: var(--ink); font-size: 17px; font-weight: 700; text-anchor: middle }
.house-number { fill: var(--faded-ink); font-size: 14px }
.sign { fill: var(--pale-paper); stroke: #a08a63; stroke-width: 1.2 }
.refusal { fill: var(--faded-ink); font-size: 15px; font-style: italic; font-weight: 400 }
.met g { opacity: 0.4 }
.met text { fill: var(--leaf) }
.pile text { fill: white; font-size: 14px }
.furrow { stroke: #b08a57; stroke-width: 4; stroke-linecap: round; stroke-dasharray: 3 9 }
