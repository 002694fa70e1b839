/* Pieces shrink as far as their names allow, and then go on to another row. None is ever hidden. */
.tray { display: flex; flex: 1; flex-wrap: wrap; gap: 3px; min-width: 0; padding-block: 3px }

.piece {
  position: relative;
  display: grid;
  flex: 1 1 36px;
  place-items: center;
  align-content: start;
  gap: 2px;
  min-width: min-content;
  max-width: 104px;
  padding: 5px 0;
  border: 2px solid transparent;
  border-radius: 12px;
  background: #e6f0cd;
  font-size: 0.76rem;
  font-weight: 700;
  line-height: 1.1;
  text-align: center;
  white-space: normal;
  cursor: grab;
  touch-action: none;
  user-select: none;
}

.piece :global(.piece-icon) { width: min(48px, 100%); height: 46px }
.piece:hover { border-color: #8fbf68 }
.piece[aria-pressed="true"] { border-color: var(--marigold); background: #fdeebf }
.piece:disabled { border-color: transparent; opacity: 0.45; cursor: default }

.left {
  position: absolute;
  top: 1px;
  right: 1px;
  width: 20px;
  border-radius: 50%;
  background: var(--leaf);
  color: white;
  line-height: 20px;
}

.advice { grid-area: caption; display: flex; align-items: center; justify-content: center; gap: 10px }
.advice p { margin: 0; color: var(--faded-ink); line-height: 1.25; text-align: center }
.advice b { color: var(--ink) }
.advice button { flex: none }

.dragged {
  position: fixed;
  z-index: 10;
  width: 90px;
  translate: -50% -60%;
  rotate: -6deg;
  filter: drop-shadow(0 8px 4px #3d302355);
  pointer-events: none;
}

@media (max-width: 899px) {
  .advice p { font-size: min(0.82rem, 3.7vw) }
  .tray { justify-content: center; gap: 2px; padding-block: 0 }
  .piece { gap: 0; padding-block: 2px; font-size: clamp(0.625rem, 2.8vw, 0.76rem) }
  .piece :global(.piece-icon) { height: 36px }
  .left { top: -2px; right: 0; width: 16px; line-height: 16px }
}
