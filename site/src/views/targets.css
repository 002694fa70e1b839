.target { fill: white; fill-opacity: 0; stroke-width: 3; outline: none; transition: fill-opacity 0.12s }
.movable { cursor: grab }
.inviting { fill-opacity: 0.2; stroke: white; stroke-dasharray: 9 8; cursor: pointer }
.movable:hover { fill-opacity: 0.15 }
.inviting:hover { fill-opacity: 0.55 }
.held, .held:hover { fill-opacity: 0.35; stroke: var(--marigold); stroke-width: 6 }
.target:focus-visible { stroke: var(--ink); stroke-width: 4; stroke-dasharray: none }
