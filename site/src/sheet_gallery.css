.gallery { display: grid; grid-template-columns: repeat(auto-fill, minmax(min(26rem, 100%), 1fr)); gap: 1.5rem }
.legend { max-width: none }
figure { display: grid; gap: .375rem; align-content: start; margin: 0; break-inside: avoid }
figcaption { color: inherit }

.sheet-dialog { width: min(80rem, 96vw); max-width: none }
.sheet-and-cuts { display: grid; grid-template-columns: minmax(0, 1fr) 19rem; gap: 1.5rem; align-items: start }
.panel-key { columns: 14rem; margin: 0; padding: 0; list-style: none; font-size: .875rem }
.panel-key li { margin: 0 0 .125rem }

.cut-steps ol { margin: 0; padding-inline-start: 1.75rem }
.cut-steps li { margin: 0 }
.cut-steps button { display: block; width: 100%; padding: .3125rem .5rem; border-radius: var(--radius); text-align: start; font-size: .875rem }

@media screen {
  .cut-steps ol { max-height: 62vh; overflow-y: auto }
  .cut-steps [aria-pressed=true] { background: color-mix(in srgb, #d61f1f 14%, transparent) }
}

@media (width < 60rem) {
  .sheet-and-cuts { grid-template-columns: minmax(0, 1fr) }
}

@media print {
  .gallery { grid-template-columns: 1fr }
}
