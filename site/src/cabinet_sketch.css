.sketch { flex: none; width: var(--sketch-size, 3.5rem); height: var(--sketch-size, 3.5rem); overflow: visible }
.sketch * { stroke: #8a6634; stroke-linejoin: round; vector-effect: non-scaling-stroke }
.front { fill: var(--veneer) }
.top { fill: #f7ecd4 }
.side { fill: #d2b580 }

.item-number {
  display: inline-grid; flex: none; place-items: center; min-width: 1.625rem; height: 1.625rem;
  border-radius: .375rem; color: var(--pencil); font-size: .8125rem; font-weight: 700; print-color-adjust: exact;
}
