.sketch { flex: none; width: 3.5rem; height: 3.5rem; overflow: visible }
.sketch * { stroke: #8a6634; stroke-linejoin: round; vector-effect: non-scaling-stroke }
.front { fill: var(--veneer) }
.top { fill: #f7ecd4 }
.side { fill: #d2b580 }
