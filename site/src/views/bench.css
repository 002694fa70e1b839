.bench {
  grid-area: bench;
  display: flex;
  align-items: center;
  gap: 6px 12px;
  min-height: 106px;
  padding: 5px 14px 5px 8px;
  border: 1px solid var(--crease);
  border-radius: 16px;
  background: var(--pale-paper);
}

.main-action { flex: none; min-width: 140px; height: 54px; font: 700 1.1rem var(--font-heading) }
.player { display: flex; flex: 1; align-items: center; gap: 16px; padding: 0 8px }
.calendar { flex: 1 }
.calendar input { width: 100%; max-width: none }
.calendar div { display: flex; justify-content: space-between; color: var(--faded-ink); font-size: 0.8rem }

@media (max-width: 899px) {
  .bench {
    position: sticky;
    bottom: 4px;
    z-index: 1;
    flex-wrap: wrap;
    column-gap: 6px;
    padding: 5px;
    box-shadow: 0 2px 12px #3d302333;
  }

  .bench > :global(.tray), .player { flex-basis: 100% }
  .main-action { flex: 1; min-width: 0; height: 44px; font-size: 1rem }
}
