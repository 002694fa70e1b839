/* Messages are above the shut hint, unless state/messages.stet has found room for them. */
.messages { --toasts-inset: auto 1rem 11rem auto }
.placed { top: var(--top) !important; bottom: auto !important }
.messages :global(.toast) { overflow-wrap: anywhere }

/* A link to copy is below its caption and the ×, and one press selects all of it. */
.messages :global(.toast:has([data-sort="link"])) { flex-wrap: wrap; justify-content: space-between; row-gap: 0 }
[data-sort="link"] ~ :global(span) { flex: 100%; order: 1; font-size: 0.8rem; user-select: all }

/* The latest news can lie over the street, so a press goes through it. */
.messages, .messages :global(.toast:has([data-sort="news"])) { pointer-events: none }
.messages :global(.toast), .messages :global(.toast button) { pointer-events: auto }

/* A message stays above the tray, which can have two rows in a narrow window. */
@media (max-width: 899px) {
  .messages { --toasts-inset: auto 1rem 14rem auto }
}
