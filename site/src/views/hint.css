details { padding: 0; border: 0; font-size: 0.93rem }
summary { padding-block: 4px; color: var(--leaf) }
details p { margin: 2px 0 8px; color: var(--faded-ink); line-height: 1.3 }
.offers { display: flex; flex-wrap: wrap; gap: 6px }

/* At the foot of the notebook, the hint opens upward, so a second click on its title only shuts it. */
@media (min-width: 900px) {
  details { display: flex; flex-direction: column-reverse }
  details p { margin-top: 10px }
}
