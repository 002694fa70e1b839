.bench {
  grid-area: bench;
  display: flex;
  align-items: center;
  gap: 6px 12px;
  min-height: 106px;
  padding: 5px 14px 5px 8px;
  border: 1px solid var(--crease);
  border-radius: 16px;
  background: var(--pale-paper);
}

@media (max-width: 899px) {
  .bench { position: sticky; bottom: 4px; padding: 5px 8px; box-shadow: 0 2px 12px #3d302333 }
}
