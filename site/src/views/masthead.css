header { grid-area: masthead; display: flex; flex-wrap: wrap; align-items: center; gap: 8px 14px }
h1 { margin: 0 auto 0 0; color: var(--leaf); font-size: clamp(1.1rem, 2.6vw, 1.9rem); white-space: nowrap }
h1 :global(.crop-icon) { width: 1.7em; margin-right: 0.2em; vertical-align: middle }
nav { display: flex; gap: 5px }

nav button {
  display: grid;
  place-content: center;
  min-width: 42px;
  height: 42px;
  padding: 0 6px;
  border: 1px solid var(--crease);
  border-radius: var(--radius);
  background: var(--pale-paper);
  font: 700 0.95rem var(--font-heading);
  text-align: center;
}

nav button:hover { border-color: var(--leaf) }
nav button[aria-current] { border-color: var(--leaf); background: var(--leaf); color: white }
.pips { display: flex; gap: 3px }
.pips i { width: 7px; height: 7px; border: 1px solid #bfae88; border-radius: 50% }
.pips .earned { border-color: #b9831a; background: var(--marigold) }
.tools { display: flex }
.tools button { padding-inline: 8px }

@media (max-width: 1270px) {
  .tools span { display: none }
}

@media (max-width: 899px) {
  header { gap: 4px 0 }
  .tools button { padding-inline: 7px }
  nav { order: 1; width: 100%; gap: 3px }
  nav button { flex: auto; min-width: 0; padding: 0 2px }
}

/* The tools stay beside the title, which leaves room for the street on the first screen. */
@media (max-width: 359px) {
  h1 { font-size: 0.95rem }
  .tools button { padding-inline: 5px }
}
