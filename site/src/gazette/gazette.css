.gazette {
  width: min(1060px, 100vw - 16px);
  max-width: none;
  max-height: calc(100dvh - 24px);
  gap: 10px;
  padding: 12px 24px 0;
  background: var(--pale-paper);
  color: var(--ink);
}

.gazette > * { margin: 0 }
header { display: flex; align-items: center; gap: 12px; padding-bottom: 6px; border-bottom: 4px double var(--ink) }
header p { flex: 1; margin: 0; color: var(--ink); font: 700 1.1rem var(--font-heading); font-variant: small-caps; letter-spacing: 0.05em }
hgroup { padding: 10px 0; text-align: center }
hgroup h2 { margin: 0; font-size: clamp(1.3rem, 3vw, 2rem); line-height: 1.15 }
hgroup p { margin: 4px 0 0; color: var(--faded-ink); font: italic 1rem var(--font-heading) }
.lead { display: grid; gap: 18px }
figure { min-height: 0; margin: 0; overflow: clip; border: 2px solid var(--ink); background: #f3e5bf }
.diary { display: grid; align-content: safe center; gap: 7px; margin: 0; padding: 0; list-style: none }
.diary li { display: flex; align-items: center; gap: 9px; margin: 0 }
.diary p { margin: 0; font-size: 0.93rem; line-height: 1.25 }
.diary b { display: block; color: var(--faded-ink); font-size: 0.8rem }

.diary i {
  flex: none;
  width: 26px;
  border-radius: 50%;
  background: var(--tomato);
  color: white;
  font: 700 0.85rem / 26px var(--font-heading);
  text-align: center;
}

.scores { display: flex; flex-wrap: wrap; align-items: center; gap: 12px 30px; padding-top: 12px }
.scores > :global(:is(.tally, .judging)) { flex: 1 1 300px }
.obituaries { flex-basis: 100%; margin: 0; color: var(--faded-ink); font: 0.9rem var(--font-heading) }

footer {
  position: sticky;
  bottom: 0;
  display: flex;
  flex-flow: row wrap;
  justify-content: end;
  gap: 8px;
  padding: 12px 0 14px;
  background: var(--pale-paper);
}

@media (min-width: 900px) {
  .lead { grid-template: clamp(250px, 100dvh - 375px, 500px) / minmax(0, 1fr) 330px }
  .diary { overflow-y: auto }
}

@media (max-width: 899px) {
  .gazette { padding-inline: 12px }
  .gazette { display: grid; gap: 0 }
  .scores { padding: 0 0 14px }
  .lead, footer { order: 1 }
  footer button { flex: auto; padding-inline: 8px; font-size: 0.9rem }
}
