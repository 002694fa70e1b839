path { fill: none; stroke-linecap: round; stroke-linejoin: round }
.stones { stroke: #8b8468; stroke-width: 8; stroke-dasharray: 2 13 }
.hose { stroke: #3f8fc9; stroke-width: 4.5 }
.friendly { stroke: #ecd199; transition: stroke-width 0.4s }
.footprints { stroke: #c29a5b; stroke-width: 4; stroke-dasharray: 3 12 }
