.sheet { display: block; width: 100%; max-height: 70vh; overflow: visible; print-color-adjust: exact }
.sheet.large { padding: 3px 3px 3rem }  /* This leaves room for the zoom buttons. */
.sheet rect { vector-effect: non-scaling-stroke }
.sheet text { fill: var(--pencil); text-anchor: middle; dominant-baseline: central }

.sawdust { fill: #6b4a26; stroke: #6b4a26 }
.panel rect, .offcut rect { stroke: #6b4a26; stroke-width: .5 }
.offcut rect { fill: #f8f3e9 }
.offcut text { fill: #7d6c55; font-style: italic }
.panel text:first-child { font-weight: 700 }
.grain { stroke: #3d2b1724 }

.piece { fill: none; stroke: #d61f1f; stroke-width: 2.5; stroke-dasharray: 6 4 }
.blade { fill: #d61f1f; stroke: #d61f1f; stroke-width: 4 }
