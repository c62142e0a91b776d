.gallery { display: grid; grid-template-columns: repeat(auto-fill, minmax(min(26rem, 100%), 1fr)); gap: 1.5rem }
.legend { max-width: none }
figure { display: grid; gap: .375rem; align-content: start; margin: 0; break-inside: avoid }
figcaption { color: inherit }

.sheet-dialog { width: min(80rem, 96vw); max-width: none }
.sheet-and-cuts { display: grid; grid-template-columns: minmax(0, 1fr) 19rem; gap: 1.5rem; align-items: start }
.panel-key { columns: 21em; max-width: none; margin: 0; padding: 0; list-style: none; font-size: .875rem; overflow-wrap: anywhere }
.panel-key li { margin: 0 0 .125em; break-inside: avoid }
.panel-key span { white-space: nowrap }  /* Or 11 1/4 could be read as 11. */

.cut-steps ol { margin: 0; padding-inline-start: 1.75rem }
.cut-steps li { margin: 0 }
.cut-steps button { display: block; width: 100%; padding: .3125rem .5rem; border-radius: var(--radius); text-align: start; font-size: .875rem }

@media screen {
  .cut-steps ol { max-height: 62vh; overflow-y: auto }
  .cut-steps [aria-pressed=true] { background: color-mix(in srgb, #d61f1f 14%, transparent) }
}

@media (width < 60rem) {
  .sheet-and-cuts { grid-template-columns: minmax(0, 1fr) }
}

@media print {
  .gallery { grid-template-columns: 1fr }

  /* A long key gets smaller type and a shorter drawing, so that the two still share a page. */
  .panel-key { font-size: clamp(6px, 90px / sqrt(var(--lines)), .875rem); line-height: 1.25 }
  figure:has(li:nth-child(13)) .sheet { max-height: 40vh }
}
