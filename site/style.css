@import "stet/look";

/* Oiled cherry, on warm grays. The build works out the page's other colors from this one. */
@palette { color: #9a4a1c; gray: warm }

.account { flex-wrap: nowrap; justify-content: space-between }
.account > a { display: flex; align-items: center; gap: .5rem; min-width: 0; color: inherit; text-decoration: none }

/* A name or a note may have no spaces, as a link hasn't. */
hgroup, figcaption, dialog :is(h2, p), .lines, .list, .stats { overflow-wrap: anywhere }

/* The look would cut these off at one line, and they hold sizes and reasons. */
.list small { white-space: normal }

.grow { flex: 1; min-width: 0 }
.nowrap { flex-wrap: nowrap }
.stats { margin-block-end: 1.75rem }
.lines { white-space: pre-line }
.side-by-side { display: grid; grid-auto-flow: column; grid-auto-columns: 1fr; gap: .75rem }
.inches::after { content: "in" / ""; padding-inline-end: .375rem; color: var(--muted-foreground) }
.tiles { display: grid; grid-template-columns: repeat(auto-fill, minmax(16rem, 1fr)); gap: 1rem; padding: 0; list-style: none }
.tiles.large { grid-template-columns: repeat(auto-fill, minmax(min(27rem, 100%), 1fr)) }
.tiles > li { margin: 0 }

@media print {
  .screen-only { display: none }

  /* Whatever is behind a sheet's cuts would come out as blank pages. */
  :is(main, [role=tabpanel]):has(.sheet-dialog) > :not(.sheet-dialog, :has(.sheet-dialog)) { display: none }
}

/* A sheet of plywood looks the same by day and by night. */
:root { --veneer: #ecd9b4; --veneer-edge: #b8935a; --pencil: #3d2b17 }

.swatch {
  display: grid; place-items: center; width: 100%; max-height: 9rem;
  border: 1px solid var(--veneer-edge); border-radius: 3px;
  background: repeating-linear-gradient(179deg, transparent 0 6px, #b8935a2e 6px 7px, transparent 7px 10px, #b8935a1c 10px 12px), var(--veneer);
  color: var(--pencil); font-weight: 600;
}
.price { color: var(--muted-foreground) }
.price strong { color: var(--foreground); font-size: 1.25rem }

.first-steps { display: grid; grid-template-columns: repeat(auto-fit, minmax(min(20rem, 100%), 1fr)); gap: 2rem; align-items: center; padding: clamp(1rem, 3vw, 2.5rem) }

/* Templates */
.template { align-content: start }
.formula { max-width: 55%; font-size: .875rem; text-align: end }
.template-form { max-width: none }
.template-form > .columns { max-width: 48rem }
.rule { display: grid; grid-template-columns: 1.3fr 5rem 2.3fr 2.3fr 1.4fr; gap: .75rem 1rem; align-items: start }
.side-rule { display: grid; grid-template-columns: 1fr 6rem; gap: .75rem .375rem }
.size-range { display: grid; grid-template-columns: minmax(0, 7rem) 6rem 6rem; gap: .375rem }
.rule-foot { grid-column: 1 / -1 }
.rule-foot > label { margin-inline-end: .75rem }

/* One line would squeeze the selects here, so the length and the width share a second. */
@media (70rem <= width < 82rem) {
  .rule { grid-template-columns: 3fr 3fr 2fr }
  .rule > :nth-child(2) { width: 5.5rem }
  .rule > :nth-child(3) { grid-column: 1 }
}

@media (width < 70rem) {
  .rule { grid-template-columns: 1fr 5.5rem }
  .rule > :nth-child(n + 3) { grid-column: 1 / -1 }
}

/* A job */
.history { padding: 0; list-style: none }
.history > li { margin: 0; padding: .5rem .875rem }
.workbench { display: grid; grid-template-columns: minmax(0, 1fr) 20rem; gap: 1rem; align-items: start }
.cabinets { --sketch-size: 2.25rem }
.cabinets > li { flex-wrap: nowrap }
.new-cabinet { display: grid; grid-template-columns: 1fr 2fr; gap: .75rem; max-width: none; padding: 1rem; border-radius: var(--radius); background: var(--muted) }
.new-cabinet > .count-and-label { grid-area: 2 / 1 / auto / -1; margin-inline-end: 9.25rem }
.new-cabinet > button { grid-area: 2 / 2; place-self: end; background: var(--card); border: 1px solid var(--input) }
.new-cabinet > button ~ * { grid-column: 1 / -1 }  /* Messages about a draft. */
.new-panel { gap: .75rem; max-width: none; padding: 1rem; border-radius: var(--radius); background: var(--muted) }
.new-panel > footer > :last-child { background: var(--card); border: 1px solid var(--input) }
.count-and-label { display: grid; grid-template-columns: 5.5rem 1fr; gap: .75rem }
.price-card .total { font-size: 2.25rem; font-weight: 700; line-height: 1; letter-spacing: -.02em }
.standing { color: var(--muted-foreground); font-size: .875rem }
.by-area { padding: .625rem .75rem; border-radius: var(--radius); background: var(--muted); font-size: .875rem }

@media (width < 70rem) {
  .workbench { grid-template-columns: minmax(0, 1fr) }
}

@media (width < 40rem) {
  .new-cabinet { grid-template-columns: 1fr }
  .new-cabinet, .new-panel { padding: .75rem }
  .new-cabinet > .count-and-label, .new-cabinet > button { grid-area: auto; margin: 0; justify-self: stretch }
}

/* The list of panels, where a data table would end a long value in "…". */
.panel-list table { table-layout: auto; width: 100%; min-width: 0 }
.panel-list td { max-width: none; white-space: normal }
.panel-list .name { overflow-wrap: anywhere }
.panel-list .length { white-space: nowrap }
@media screen { .panel-list { max-height: 80vh } }

@media print {
  /* Paper has little room, but any closer and a width of 3 in 3/4 maple would read as 3 3/4. */
  .panel-list .numeric + :not(.numeric) { padding-inline-start: 1.75rem }
  .panel-list tr { break-inside: avoid }
  .panel-list .sheet-numbers { min-width: 5rem }
}

/* Signing in */
.welcome { display: flex; flex-wrap: wrap-reverse; align-items: center; align-content: center; justify-content: center; gap: 2rem 4rem; min-height: 100dvh; padding: 1.5rem }
.welcome > .sign-in { margin: 0 }
.welcome > :first-child { flex: 0 1 36rem }
.sign-in { width: 100%; max-width: 24rem; margin-inline: auto }
.signed-out { visibility: hidden }
.sign-in-again { width: 26rem; border: 0; background: none; box-shadow: none }
.sign-in-again[open] { display: grid; gap: 1rem }
.sign-in-again > .row { order: -1 }
.sign-in-again::backdrop { background: var(--background) }
