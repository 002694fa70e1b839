section {
  grid-area: ledger;
  display: grid;
  grid-template: auto minmax(0, 1fr) / minmax(0, 1fr);
  overflow: clip;
  border: 1px solid var(--crease);
  border-radius: 14px;
  background: var(--pale-paper);
  font-size: 0.87rem;
  line-height: 1.25;
}

.heading { display: grid; gap: 3px; padding: 8px 10px 6px; border-bottom: 1px solid var(--crease) }
h2 { margin: 0; font-size: 1.15rem; outline: none }
p { margin: 0 }
.totals { display: flex; flex-wrap: wrap; gap: 0 10px; margin: 0; padding: 0; list-style: none }
.totals li { margin: 0 }
.outdated { margin-bottom: 3px; padding: 3px 6px; border-radius: 6px; background: #fdeebf; font-weight: 700 }
.extent { display: flex; flex-wrap: wrap; align-items: center; gap: 0 6px; color: var(--faded-ink) }
.extent:has(button) { flex-wrap: nowrap; justify-content: space-between }
.extent button { flex: none }

.rows { --row-background: var(--pale-paper); min-height: 0; margin: 0; padding: 0; border: 0; border-radius: 0; background: none }
.rows :global(table) { width: 100%; min-width: 0; table-layout: fixed; font-size: inherit }
.rows :global(:is(th, td)) { height: auto; padding: 5px 3px; white-space: normal }
.rows :global(td) { height: 42px }
.rows :global(th:first-child) { width: 7.8em }
.rows :global(th:last-child) { width: 6.2em }
.rows :global(:is(th, td):first-child) { padding-left: 10px }
.rows :global(:is(th, td):last-child) { padding-right: 8px }
.rows :global(tr:has([aria-current])) { --row-background: #fdeebf }
.rows .opened { --row-background: #fff8e3 }

/* A row that's scrolled to comes clear of the table's header, with room for its explanation. */
.rows { scroll-padding-top: 34px; outline-offset: -2px }
.row-link { min-height: 0; padding: 0; font: inherit; font-weight: 700; text-align: start; white-space: normal; scroll-margin-bottom: 200px }

/* The rows scroll by themselves, so that the street is never far above the one that's being read. */
@media (max-width: 899px) {
  section { scroll-margin-bottom: 120px }
  .rows { max-height: max(100svh - 330px, 280px) }
}
