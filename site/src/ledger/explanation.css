.explanation { display: grid; gap: 6px; padding-bottom: 4px }
p, ol, ul, li { margin: 0; padding: 0 }
ol, ul { list-style: none }
ol { display: grid; gap: 7px }
.stepper { display: flex; align-items: center; gap: 4px }
.stepper p { flex: 1 }
.stepper span { display: block; color: var(--faded-ink) }
.verdict { padding: 5px 8px; border-left: 4px solid var(--verdict); border-radius: 4px; background: #e7e9fb }
.verdict b { display: block }
.stop { display: flex; align-items: start; gap: 7px; border-radius: 4px; scroll-margin-bottom: 8px }
.stop ul { color: var(--faded-ink) }
.taker { color: var(--ink) }

.stop i {
  flex: none;
  width: 20px;
  border-radius: 50%;
  background: var(--tomato);
  color: white;
  font: 700 0.75rem / 20px var(--font-heading);
  text-align: center;
}

/* The bench floats over the foot of a narrow window. */
@media (max-width: 899px) {
  .stop { scroll-margin-bottom: 230px }
}
