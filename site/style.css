@import "stet/look";

@palette { color: #2f6b35; gray: warm }

:root {
  --ink: #3d3023;
  --faded-ink: #6b5b47;
  --paper: #fbf4e2;
  --pale-paper: #fffcf3;
  --crease: #e3d5b4;
  --leaf: #2f6b35;
  --tomato: #bd3f2b;
  --marigold: #f2b632;
  --verdict: #43409c;
  --radius: 10px;
  --font-size: 15px;
  --font-sans: ui-rounded, "Segoe UI", "Liberation Sans", system-ui, sans-serif;
  --font-heading: "Iowan Old Style", Georgia, "DejaVu Serif", serif;
}

body { background: var(--paper); color: var(--ink) }
.light { --secondary: #f1e6c8; --muted: #f1e6c8; --accent: #f1e6c8; --popover: var(--pale-paper) }
h1, h2, h3 { font-family: var(--font-heading) }

/* Every drawing shares one pen. */
.inked { fill: none; stroke: var(--ink); stroke-width: 1.8; stroke-linejoin: round; stroke-linecap: round }
.shadow { fill: #2c4a1e; opacity: 0.16 }
.crop-icon { display: inline-block; flex: none; width: 1.7em; vertical-align: middle }

.fate-eaten { color: var(--leaf) }
.fate-preserved { color: #1d7385 }
.fate-composted { color: #85491f }
