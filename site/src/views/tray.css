.tray { display: flex; flex: 1; gap: 5px; min-width: 0; padding: 3px; overflow-x: auto }

.piece {
  position: relative;
  display: grid;
  flex: 0 1 104px;
  place-items: center;
  align-content: start;
  gap: 2px;
  min-width: 64px;
  padding: 5px 2px;
  border: 2px solid transparent;
  border-radius: 12px;
  background: #e6f0cd;
  font-size: 0.76rem;
  font-weight: 700;
  line-height: 1.1;
  text-align: center;
  white-space: normal;
  cursor: grab;
  touch-action: pan-x;
  user-select: none;
}

.piece :global(.piece-icon) { width: 48px; height: 46px }
.piece:hover { border-color: #8fbf68 }
.piece[aria-pressed="true"] { border-color: var(--marigold); background: #fdeebf }
.piece:disabled { border-color: transparent; opacity: 0.45; cursor: default }

.left {
  position: absolute;
  top: 1px;
  right: 1px;
  width: 20px;
  border-radius: 50%;
  background: var(--leaf);
  color: white;
  line-height: 20px;
}

.advice { grid-area: caption; display: flex; align-items: center; justify-content: center; gap: 10px }
.advice p { margin: 0; color: var(--faded-ink); line-height: 1.25; text-align: center }
.advice b { color: var(--ink) }
.advice button { flex: none }

.dragged {
  position: fixed;
  z-index: 10;
  width: 90px;
  translate: -50% -60%;
  rotate: -6deg;
  filter: drop-shadow(0 8px 4px #3d302355);
  pointer-events: none;
}

@media (max-width: 899px) {
  .advice p { font-size: 0.82rem }
}
