.stage {
  grid-area: board;
  display: grid;
  place-items: center;
  overflow: clip;
  border-radius: 18px;
  background:
    radial-gradient(#f4f7d9 2px, transparent 2.5px) 11px 7px / 83px 61px,
    radial-gradient(#7aad56 3px, transparent 3.5px) 0 0 / 47px 37px,
    #8fbf68;
}

#board {
  position: relative;
  width: min(100%, max(100svh - 230px, 400px) * var(--shape));
  scroll-margin-bottom: 130px;
}

svg { display: block; width: 100%; overflow: visible; user-select: none }

/* In a wide window, the street is as large as will fit without scrolling. */
@media (min-width: 900px) {
  .stage { container-type: size }
  #board { width: min(100cqw, 100cqh * var(--shape)) }
}
