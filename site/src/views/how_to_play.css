.how-to-play { width: min(820px, 100vw - 16px); max-width: none; padding-bottom: 0; background: var(--pale-paper); color: var(--ink) }
h2 { font-size: 1.5rem; outline: none }
.cast { display: grid; grid-template-columns: repeat(auto-fill, minmax(230px, 1fr)); gap: 10px 16px; padding: 0 }
.cast li { display: flex; align-items: center; gap: 10px; margin: 0 }
.cast :global(.piece-icon) { flex: none; width: 50px }
.cast p { margin: 0; font-size: 0.87rem; line-height: 1.25 }
footer { position: sticky; bottom: 0; margin-bottom: 0; padding-block: 12px; background: var(--pale-paper) }
