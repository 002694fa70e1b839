/* The hint has the foot of the column to itself, so nothing that changes in the notes can move it. */
aside { grid-area: notebook; display: grid; grid-template: minmax(0, 1fr) auto / minmax(0, 1fr); gap: 8px }
.notes { display: grid; grid-template: auto 1fr auto / minmax(0, 1fr); gap: 8px; overflow-y: auto }

section {
  display: grid;
  align-content: start;
  gap: 7px;
  padding: 11px 16px;
  border: 1px solid var(--crease);
  border-radius: 14px;
  background: var(--pale-paper);
}

h2 { margin: 0; font-size: 1.35rem }
h3 { margin: 0; color: var(--faded-ink); font-size: 0.9rem }
p { margin: 0; line-height: 1.4 }
.story button { justify-self: start }
.forecast { margin: 0; padding: 0; list-style: none }
.forecast li { display: flex; align-items: center; gap: 6px; padding: 1px 0 }
.forecast span { margin-left: auto; color: var(--faded-ink) }
.forecast .glut span { color: var(--tomato); font-weight: 700 }

@media (min-width: 900px) {
  aside section.hint { padding-block: 0 }

  /* The column is narrower beside the ledger. */
  .beside-ledger { font-size: 0.85rem }
  .beside-ledger section { gap: 4px; padding: 8px 10px }
  .beside-ledger h2 { font-size: 1.15rem }
  .beside-ledger p { line-height: 1.25 }
  .beside-ledger :global(details) { font-size: inherit }
  .beside-ledger button { white-space: normal }
  .beside-ledger :global(.goals li) { gap: 5px }
  .beside-ledger :global(.goals b) { flex: 0 0 3.6em; font-size: 0.8rem; text-align: right; white-space: normal }
  .beside-ledger :global(.ribbon) { width: 13px }
  .beside-ledger :global(.tally svg) { width: 22px }
  .beside-ledger :global(.tally b) { font-size: 1.1rem }
  .beside-ledger :global(.tally span) { font-size: 0.75rem }
}

@media (max-width: 899px) {
  aside, .notes { display: contents }
  .story { grid-area: story; gap: 2px; padding: 5px 10px; font-size: 0.85rem }
  .story h2 { font-size: 1.1rem }
  .story p { line-height: 1.25 }
  .figures { grid-area: figures }

  /* The goals go above the street, and the hint stays below it. */
  .aims { grid-area: goals; padding: 5px 10px; font-size: 0.85rem }
  .aims :global(.goals) { gap: 1px }
  .aims :global(.ribbon) { width: 13px }
  .hint { grid-area: hint }
}
