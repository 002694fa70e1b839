.target {
  position: absolute;
  min-width: 0;
  min-height: 0;
  padding: 0;
  translate: -50% -50%;
  border: 2px dashed transparent;
  border-radius: 14px;
  background: none;
  cursor: default;
  transition: background 0.12s;
}

.movable { cursor: grab; touch-action: none }
.movable:hover { background: #fff2 }
.inviting { border-color: white; background: #fff3; cursor: pointer }
.inviting:where(.edge) { border-color: transparent; background: none }
.inviting:hover, .inviting.aimed, .movable.aimed { background: #fff9 }
.held, .held:hover { border: 4px solid var(--marigold); background: #fff5 }
.lookup { cursor: pointer }
.lookup:hover { background: #fff3 }
.lookup[aria-pressed="true"] { border: 4px solid var(--marigold) }
.target:focus-visible { outline: 3px solid var(--ink); outline-offset: 0 }

/* An outline round every boundary would hide the signs, so each gets a dot. */
.inviting.edge::after {
  content: "";
  position: absolute;
  inset: calc(50% - 8px);
  border: 2px solid white;
  border-radius: 50%;
  background: var(--marigold);
  box-shadow: 0 1px 4px #3d302388;
}

.pin { position: absolute; top: 44%; right: 0; rotate: 30deg; color: #47682f; font-size: 0.8rem; line-height: 1 }

#spotlight {
  position: absolute;
  translate: -50% -50%;
  border-radius: 14px;
  outline: 4px solid var(--verdict);
  box-shadow: 0 0 10px 9px white;
  scroll-margin: 16px;
  pointer-events: none;
}

@media (prefers-reduced-motion: no-preference) {
  #spotlight { animation: close-in 0.4s ease-out }
}

@keyframes close-in {
  from { outline-offset: 16px }
}

/* The spot has to come clear of the bench, and of the message above that, if the window has room. */
@media (max-width: 899px) {
  #spotlight { scroll-margin-bottom: min(300px, 100svh - 160px) }
}
