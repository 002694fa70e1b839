.map { display: block; width: 100%; padding: 14px; overflow: visible }
.faded { opacity: 0.4; filter: sepia(0.8) brightness(0.8) }

.leg {
  fill: none;
  stroke: var(--tomato);
  stroke-width: 8;
  stroke-dasharray: 12 16;
  stroke-linecap: round;
  stroke-linejoin: round;
}

.stop circle { fill: var(--tomato); stroke: var(--pale-paper); stroke-width: 4 }
.stop text { fill: white; font: 700 25px var(--font-heading); text-anchor: middle }
.lot-number circle { fill: var(--pale-paper); stroke: #a08a63; stroke-width: 2 }
.lot-number text { fill: var(--ink); font: 700 28px var(--font-sans); text-anchor: middle }

@media (min-width: 900px) {
  .map { height: 100% }
}

/* The dashes march the way that the vegetable went, and then rest, to spare the battery. */
@media (prefers-reduced-motion: no-preference) {
  .leg { animation: march 0.9s linear 12 }
}

@keyframes march { to { stroke-dashoffset: -28 } }
