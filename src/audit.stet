// Checks a finished plan as the person at the saw would, knowing nothing of how it was made.
// `State.rules` asks this of each new quote, so no later code can save a wrong one.
import ../share/catalog { Saw }
import ../share/job { Cabinet, Entry, LoosePanel }
import ../share/plan { Item, Part, Plan }
import ../share/sheet { Cut, Panel, Rect, Sheet, trimmed }
import ../share/template { PanelRule }
import ./sheet_rules {
  can_be_made, cuts_give_panels, is_marked, is_right_layout, is_sound, times_drawn, times_in,
  times_left, times_on_bench, times_wanted,
}
import ./state { SavedJob, State }

// Whether the list of panels is that of the job's lines, by the saved templates, plywood and saw.
pub fn is_for_job(plan: Plan, job: SavedJob, db: State) -> Bool {
  plan.saw == db.shop.saw
    and not plan.items.is_empty()
    and plan.items.size == job.lines.size
    and every i, item in plan.items { is_of_entry(item, i, job.lines[i].entry, db) }
}

fn is_of_entry(item: Item, position: Size, entry: Entry, db: State) -> Bool {
  item.parts.all(part => part.panel.item == position) and match entry {
    :cabinet(cabinet) => is_of_cabinet(item, cabinet, db)
    :loose(loose) => is_of_loose_panel(item, loose, db)
  }
}

fn is_of_loose_panel(item: Item, loose: LoosePanel, db: State) -> Bool {
  [Part { panel, count }] = item.parts else return false
  (item.name, item.quantity) == (loose.name, loose.quantity)
    and item.size is none
    and item.label.is_empty()
    and count == loose.quantity
    and panel.row == 0
    and (panel.name, panel.grain_matters) == (loose.name, loose.grain_matters)
    and (panel.length, panel.width) == (loose.length, loose.width)
    and db.plywoods.get(loose.plywood_id)?.plywood == panel.plywood
}

fn is_of_cabinet(item: Item, cabinet: Cabinet, db: State) -> Bool {
  template = db.templates.get(cabinet.template_id)?.template else return false
  item.name == template.name
    and item.size == cabinet.size
    and (item.quantity, item.label) == (cabinet.quantity, cabinet.label)
    and not item.parts.is_empty()
    and (every i in 1..item.parts.size { item.parts[i - 1].panel.row < item.parts[i].panel.row })
    and (every row, rule in template.panels {
      item.parts.count(part => part.panel.row == row)
        == (if rule.applies_to(cabinet.size) { 1 } else { 0 })
    })
    and item.parts.all(part => {
      template.panels.get(part.panel.row) is some(rule) and is_of_rule(part, rule, cabinet, db)
    })
}

fn is_of_rule(part: Part, rule: PanelRule, cabinet: Cabinet, db: State) -> Bool {
  panel = part.panel
  part.count == rule.count * cabinet.quantity
    and (panel.name, panel.grain_matters) == (rule.name, rule.grain_matters)
    and panel.length == rule.length.applied_to(cabinet.size)
    and panel.width == rule.width.applied_to(cabinet.size)
    and db.plywoods.get(rule.plywood_id)?.plywood == panel.plywood
}

pub fn can_be_built(plan: Plan) -> Bool {
  // This and sheet_rules.stet say it in different ways, so a slip in one would show here.
  claim if is_marked(plan.items) { result == is_right_layout(plan) }

  has_each_panel_once(plan) and plan.sheets.all(sheet => {
    not sheet.placements.is_empty()
      and is_sound(sheet, plan.saw)
      and cuts_free_panels(sheet, plan.saw)
  })
}

// Crosses each panel that's drawn off the list of panels, which has to leave nothing over.
fn has_each_panel_once(plan: Plan) -> Bool {
  claim if is_marked(plan.items) {
    result == every panel: Panel {
      times_drawn(plan.sheets, panel) == times_wanted(plan.items, panel)
    }
  }

  proof marks_are_enough(plan.items)
  var items = copy plan.items
  for done, sheet in plan.sheets {
    invariant if is_marked(plan.items) { is_marked(items) }
    invariant every other: Panel {
      times_at_mark(items, other) + times_drawn(plan.sheets[..done], other)
        == times_at_mark(plan.items, other)
    }

    for crossed, placed in sheet.placements {
      invariant if is_marked(plan.items) { is_marked(items) }
      invariant every other: Panel {
        times_at_mark(items, other)
            + times_drawn(plan.sheets[..done], other)
            + sheet.placements[..crossed].count(it => it.panel == other)
          == times_at_mark(plan.items, other)
      }

      panel = placed.panel
      if panel.item >= items.size { return false }
      edit parts = items[panel.item].parts
      at = parts.find_where(part => part.panel == panel and part.count > 0) else return false
      parts[at].count -= 1
    }
  }

  items.all(item => item.parts.all(part => part.count == 0))
}

spec fn times_at_mark(items: [Item], panel: Panel) -> Int {
  item = items.get(panel.item) else return 0
  times_in(item.parts, panel)
}

proof fn marks_are_enough(items: [Item]) {
  claim if is_marked(items) {
    every panel: Panel { times_wanted(items, panel) == times_at_mark(items, panel) }
  }
}

// Makes the cuts in order. Each has to go straight across a piece that's on the bench by then, and
// the pieces at the end have to be just the panels and the offcuts.
fn cuts_free_panels(sheet: Sheet, saw: Saw) -> Bool {
  claim result == cuts_give_panels(sheet, saw)

  var bench: List<Rect> = [trimmed(sheet.plywood, saw)]
  for made, cut in sheet.cuts {
    invariant can_be_made(sheet.cuts[..made], sheet.plywood, saw)
    invariant every piece: Rect {
      bench.count_of(piece) == times_on_bench(piece, sheet.cuts[..made], sheet.plywood, saw)
    }

    _ = bench.swap_remove(bench.find(cut.piece) else return false)
    bench.extend(pieces_from(cut, saw) else return false)
  }

  wanted = sheet.placements.map(placed => placed.place) + sheet.offcuts
  prove every piece: Rect { wanted.count_of(piece) == times_left(piece, sheet) }
  for found, piece in wanted {
    invariant every other: Rect {
      bench.count_of(other) + wanted[..found].count_of(other)
        == times_on_bench(other, sheet.cuts, sheet.plywood, saw)
    }

    _ = bench.swap_remove(bench.find(piece) else return false)
  }

  bench.is_empty()
}

// Returns none if the cut misses its piece.
fn pieces_from(cut: Cut, saw: Saw) -> List<Rect>? {
  piece = cut.piece
  is_rip = cut.direction is :rip
  (start, end) = if is_rip { (piece.top, piece.bottom) } else { (piece.left, piece.right) }
  (near, far) = (start + cut.keeps, start + cut.keeps + saw.kerf)
  if near >= end { return none }

  kept = if is_rip { Rect { ..piece, bottom: near } } else { Rect { ..piece, right: near } }
  if far >= end { return [kept] }
  [kept, if is_rip { Rect { ..piece, top: far } } else { Rect { ..piece, left: far } }]
}
