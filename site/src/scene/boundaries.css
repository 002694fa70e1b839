.rail { stroke: #c9b48c; stroke-width: 4 }
.pickets { fill: #fffaf0; stroke: #a08a63; stroke-width: 1.2; stroke-linejoin: round }
.crossing { stroke: #fffdf5; stroke-width: 62; stroke-dasharray: 8 8 }
