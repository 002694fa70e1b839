path { fill: none; stroke-linecap: round; stroke-linejoin: round }
.stones { stroke: #8b8468; stroke-width: 8; stroke-dasharray: 2 13 }
.hose { stroke: #3f8fc9; stroke-width: 4.5 }
