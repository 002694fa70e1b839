@import "stet/look";

@palette { color: #2f6b35; gray: warm }

:root {
  --ink: #3d3023;
  --faded-ink: #6b5b47;
  --paper: #fbf4e2;
  --pale-paper: #fffcf3;
  --crease: #e3d5b4;
  --leaf: #2f6b35;
  --tomato: #bd3f2b;
  --marigold: #f2b632;
  --verdict: #43409c;
  --radius: 10px;
  --font-size: 15px;
  --font-sans: ui-rounded, "Segoe UI", "Liberation Sans", system-ui, sans-serif;
  --font-heading: "Iowan Old Style", Georgia, "DejaVu Serif", serif;
}

body { background: var(--paper); color: var(--ink) }
.light { --secondary: #f1e6c8; --muted: #f1e6c8; --accent: #f1e6c8; --popover: var(--pale-paper) }
h1, h2, h3 { font-family: var(--font-heading) }

/* Every drawing shares one pen. */
.inked { fill: none; stroke: var(--ink); stroke-width: 1.8; stroke-linejoin: round; stroke-linecap: round }
.shadow { fill: #2c4a1e; opacity: 0.16 }
.crop-icon { display: inline-block; flex: none; width: 1.7em; vertical-align: middle }

/* Messages are above the shut hint, unless state/messages.stet has found room for them. */
.toasts { --toasts-inset: auto 1rem 11rem auto }
.toasts.placed { top: var(--top) !important; bottom: auto !important }
.toast { overflow-wrap: anywhere }

/* A link to copy is below its words and the ×, and one press selects all of it. */
.toast[data-kind="error"] { flex-wrap: wrap; justify-content: space-between; row-gap: 0 }
.toast[data-kind="error"] > span { flex: 100%; order: 1; font-size: 0.8rem; user-select: all }

/* The latest news can lie over the street, so a press goes through it. */
.toasts, .toast[data-kind="success"] { pointer-events: none }
.toast, .toast button { pointer-events: auto }

/* A message stays above the tray, which can have two rows in a narrow window. */
@media (max-width: 899px) {
  .toasts { --toasts-inset: auto 1rem 14rem auto }
}

.fate-eaten { color: var(--leaf) }
.fate-preserved { color: #1d7385 }
.fate-composted { color: #85491f }
