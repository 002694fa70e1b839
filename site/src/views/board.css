.stage { grid-area: board; display: grid; place-items: center }
svg { width: 100%; border-radius: 18px; box-shadow: 0 5px 0 #6f9d4d; user-select: none }

/* In a wide window, the street is as large as will fit without scrolling. */
@media (min-width: 900px) {
  .stage { container-type: size }
  svg { width: min(100cqw, 100cqh * var(--shape)) }
}
