main {
  --greatest-width: 1640px;
  --notebook-width: 330px;
  display: grid;
  grid-template:
    "masthead masthead" auto
    "board notebook" minmax(0, 1fr)
    "caption notebook" 38px
    "bench bench" auto
    / minmax(0, 1fr) var(--notebook-width);
  gap: 10px 20px;
  max-width: var(--greatest-width);
  height: max(100dvh, 600px);
  min-height: 0;
  margin: 0 auto;
  padding: 12px 22px;
  background: var(--paper);
  color: var(--ink);
}

@media (min-width: 900px) {
  /* In a short window, the browser would otherwise scroll the page when the ledger's rows move. */
  main { overflow-anchor: none }

  .with-ledger {
    --notebook-width: clamp(210px, 22vw, 330px);
    grid-template-areas:
      "masthead masthead masthead"
      "board ledger notebook"
      "caption ledger notebook"
      "bench bench bench";
    grid-template-rows: auto minmax(0, 1fr) 54px auto;
    grid-template-columns: minmax(0, 1fr) clamp(260px, 26vw, 380px) var(--notebook-width);
    column-gap: 8px;
  }

  .with-ledger :global(.advice p) { font-size: 0.82rem }

  /* While the hint is open, or there's a ledger, a message keeps off the notebook. That's centered
     with the page in a very wide window. */
  main:is(.with-ledger, :has(:global(details[open]))) :global(.messages) {
    --beside-page: max(0px, (100vw - var(--greatest-width)) / 2);
    --toasts-inset: auto calc(var(--beside-page) + 30px + var(--notebook-width)) 8.5rem auto;
  }
}

@media (max-width: 899px) {
  main {
    grid-template:
      "masthead" "story" "goals" "caption" 62px "board" "bench" "figures" "hint"
      / minmax(0, 1fr);
    gap: 5px;
    height: auto;
    padding: 10px;
  }

  .with-ledger {
    grid-template-areas: "masthead" "story" "goals" "caption" "board" "ledger" "bench" "figures" "hint";
  }

  /* The bench floats over the foot of the window, so the focus has to scroll clear of it, even
     when its tray has two rows. */
  main :global(button:not(.bench *)) { scroll-margin-bottom: 230px }
}
