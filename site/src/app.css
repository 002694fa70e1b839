main {
  display: grid;
  grid-template: "masthead masthead" auto "board notebook" minmax(0, 1fr) "bench bench" auto / minmax(0, 1fr) 330px;
  gap: 14px 20px;
  max-width: 1640px;
  height: max(100dvh, 600px);
  min-height: 0;
  margin: 0 auto;
  padding: 12px 22px;
  background: var(--paper);
  color: var(--ink);
}

@media (max-width: 899px) {
  main {
    grid-template: "masthead" "story" "board" "bench" "figures" / minmax(0, 1fr);
    height: auto;
    padding: 10px;
  }
}
