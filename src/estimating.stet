// Turns a job's lines into panels, lays those out, and prices the sheets.
import ../share/catalog { Plywood, Saw }
import ../share/inches { Inches, Span }
import ../share/job { Cabinet, Entry, LoosePanel, max_panels }
import ../share/plan { Item, Part, Plan }
import ../share/sheet { Panel, trimmed }
import ../share/template { CabinetSize, Measure, PanelRule, SideRule, Template }
import ./packing { fits_on_sheet, lay_out }
import ./sheet_rules {
  cuts_give_panels, is_largest_first, is_sound, is_thrifty, one_if, times_drawn, times_in,
  times_wanted,
}

// All that an estimate depends on, besides its lines. The maps go by id.
pub data Catalog { saw: Saw, plywoods: Map<Text, Plywood>, templates: Map<Text, Template> }

// The store's rules keep a job or a template from naming something that isn't there.
pub fn Catalog.template(self, id: Str) -> read Template {
  @templates.get(id) else panic("templates aren't deleted")
}

fn Catalog.plywood(self, id: Str) -> read Plywood {
  @plywoods.get(id) else panic("a plywood isn't removed while it's in use")
}

// Why there's no price, in an estimator's words.
pub data Problem { reason: Text }

pub fn plan_for(entries: [Entry], catalog: Catalog) -> Plan {
  // A job gets a price just when each line has panels, they can all be cut, and there aren't too
  // many.
  claim succeeds == can_be_priced(entries, catalog)

  // Nor is a good job lost to a panic or a hang. A sum only panics if it passes 2^63.
  claim never panics except [Catalog.template, Catalog.plywood, prelude.Slice.sum]
  claim terminates

  // Nor does its layout depend on luck, or on how fast the machine is.
  claim never uses Clock
  claim never uses Random

  // Each cabinet gives the panels of the rows that apply to it, and each loose panel gives itself.
  claim if succeeds {
    result.items.size == entries.size
      and every i, item in result.items { is_item_for(item, i, entries[i], catalog) }
  }

  // Each of those panels is drawn exactly once, and nothing else is drawn.
  claim if succeeds {
    every panel: Panel {
      times_drawn(result.sheets, panel) == times_wanted(result.items, panel)
    }
  }

  // Every sheet has room for the shop's blade, keeps the grain, and has something on it.
  claim if succeeds {
    result.saw == catalog.saw and every sheet in result.sheets {
      is_sound(sheet, catalog.saw) and not sheet.placements.is_empty()
    }
  }

  // Each sheet's cuts go straight across, and give just its panels and its offcuts.
  claim if succeeds {
    every sheet in result.sheets { cuts_give_panels(sheet, catalog.saw) }
  }

  // Each sheet is cut largest first, and none is begun when an offcut would have done.
  claim if succeeds {
    is_thrifty(result.sheets) and every sheet in result.sheets { is_largest_first(sheet) }
  }

  // The price is that of the sheets drawn.
  claim if succeeds {
    result.total == result.sheets.sum(sheet => sheet.plywood.price)
  }

  var items = List<Item>()
  for i, entry in entries {
    invariant items.sum(item => item.parts.sum(part => part.count))
      == entries[..i].sum(it => panels_in(it, catalog))

    items.push(item_for(i, entry, catalog))
  }

  count = items.sum(item => item.parts.sum(part => part.count))
  if count > max_panels {
    fail Problem {
      reason: "This job has {count.with_commas()} panels. Split it into jobs of up to {max_panels.with_commas()}.",
    }
  }

  sheets = lay_out(panels_of(items), catalog.saw)
  total = sheets.sum(sheet => sheet.plywood.price)
  Plan { saw: catalog.saw, items, sheets, total }
}

pub spec fn can_be_priced(entries: [Entry], catalog: Catalog) -> Bool {
  (every entry in entries { can_be_cut(entry, catalog) })
    and entries.sum(entry => panels_in(entry, catalog)) <= 2_000
}

spec fn can_be_cut(entry: Entry, catalog: Catalog) -> Bool {
  match entry {
    :cabinet(cabinet) => catalog.templates.get(cabinet.template_id) is some(template)
      and (any rule in template.panels { rule.applies_to(cabinet.size) })
      and every rule in template.panels {
        if rule.applies_to(cabinet.size) { gives_panel(rule, cabinet.size, catalog) }
      }
    :loose(loose) => fits(loose.length, loose.width, loose.grain_matters, loose.plywood_id, catalog)
  }
}

// The allowances and the gaps leave something, and it fits.
spec fn gives_panel(rule: PanelRule, size: CabinetSize, catalog: Catalog) -> Bool {
  (length, width) = (rule.length.applied_to(size), rule.width.applied_to(size))
  length > 0 and width > 0 and fits(length, width, rule.grain_matters, rule.plywood_id, catalog)
}

// Whether it fits on a trimmed sheet, in a way that its grain allows.
spec fn fits(
  length: Inches,
  width: Inches,
  grain_matters: Bool,
  plywood_id: Str,
  catalog: Catalog,
) -> Bool {
  plywood = catalog.plywoods.get(plywood_id) else return false
  (along, across) = (plywood.length - catalog.saw.trim * 2, plywood.width - catalog.saw.trim * 2)
  (length <= along and width <= across)
    or (not grain_matters and width <= along and length <= across)
}

spec fn panels_in(entry: Entry, catalog: Catalog) -> Int {
  match entry {
    :cabinet(cabinet) => {
      template = catalog.templates.get(cabinet.template_id) else return 0
      template.panels.sum(rule => panels_from(rule, cabinet))
    }
    :loose(loose) => loose.quantity
  }
}

spec fn panels_from(rule: PanelRule, cabinet: Cabinet) -> Int {
  if rule.applies_to(cabinet.size) { rule.count * cabinet.quantity } else { 0 }
}

spec fn is_item_for(item: Item, position: Int, entry: Entry, catalog: Catalog) -> Bool {
  (every part in item.parts {
    part.panel.item == position and fits_on_sheet(part.panel, catalog.saw)
  })
    and match entry {
      :cabinet(cabinet) => follows_template(item, cabinet, catalog)
      :loose(loose) => is_as_entered(item, loose, catalog)
    }
}

spec fn is_as_entered(item: Item, loose: LoosePanel, catalog: Catalog) -> Bool {
  item.name == loose.name
    and item.label == ""
    and item.size is none
    and item.quantity == loose.quantity
    and item.parts is [part]
    and part.count == loose.quantity
    and part.panel.row == 0
    and part.panel.name == loose.name
    and part.panel.length == loose.length
    and part.panel.width == loose.width
    and part.panel.grain_matters == loose.grain_matters
    and catalog.plywoods.get(loose.plywood_id) == part.panel.plywood
}

// Each row that applies has one part, in order and under its own letter, and no other row has any.
spec fn follows_template(item: Item, cabinet: Cabinet, catalog: Catalog) -> Bool {
  catalog.templates.get(cabinet.template_id) is some(template)
    and item.name == template.name
    and item.label == cabinet.label
    and item.size == cabinet.size
    and item.quantity == cabinet.quantity
    and not item.parts.is_empty()
    and (every i in 1..item.parts.size { item.parts[i - 1].panel.row < item.parts[i].panel.row })
    and (every row, rule in template.panels {
      item.parts.count(part => part.panel.row == row) == one_if(rule.applies_to(cabinet.size))
    })
    and every part in item.parts {
      template.panels.get(part.panel.row) is some(rule)
        and follows_rule(part, rule, cabinet, catalog)
    }
}

spec fn follows_rule(part: Part, rule: PanelRule, cabinet: Cabinet, catalog: Catalog) -> Bool {
  part.count == rule.count * cabinet.quantity
    and part.panel.name == rule.name
    and part.panel.length == rule.length.applied_to(cabinet.size)
    and part.panel.width == rule.width.applied_to(cabinet.size)
    and part.panel.grain_matters == rule.grain_matters
    and catalog.plywoods.get(rule.plywood_id) == part.panel.plywood
}

fn panels_of(items: [Item]) -> List<Panel> {
  claim every panel: Panel { result.count_of(panel) == times_wanted(items, panel) }
  claim every panel in result {
    any item in items {
      any part in item.parts { part.panel == panel }
    }
  }

  var panels = List<Panel>()
  for i, item in items {
    invariant every panel: Panel { panels.count_of(panel) == times_wanted(items[..i], panel) }

    for j, part in item.parts {
      invariant every panel: Panel {
        panels.count_of(panel) == times_wanted(items[..i], panel) + times_in(item.parts[..j], panel)
      }

      panels.extend(List.filled(part.count, part.panel))
    }
  }

  panels
}

// Fails if the line has no panels, or one that can't be cut.
pub fn item_for(position: Size, entry: Entry, catalog: Catalog) -> Item {
  claim succeeds == can_be_cut(entry, catalog)
  claim if succeeds { is_item_for(result, position, entry, catalog) }
  claim if succeeds {
    result.parts.sum(part => part.count) == panels_in(entry, catalog)
  }

  match entry {
    :cabinet(cabinet) => cabinet_item(position, cabinet, catalog)
    :loose(loose) => loose_item(position, loose, catalog)
  }
}

fn loose_item(position: Size, loose: LoosePanel, catalog: Catalog) -> Item {
  LoosePanel { name, plywood_id, length, width, quantity, grain_matters } = loose
  plywood = catalog.plywood(plywood_id)
  panel = Panel { item: position, row: 0, name, plywood, length, width, grain_matters }
  if not fits_on_sheet(panel, catalog.saw) { fail too_large(panel, catalog.saw) }
  Item { name, size: none, quantity, label: "", parts: [Part { panel, count: quantity }] }
}

fn cabinet_item(position: Size, cabinet: Cabinet, catalog: Catalog) -> Item {
  template = catalog.template(cabinet.template_id)
  var parts = List<Part>()
  for row, rule in template.panels {
    invariant every part in parts {
      part.panel.item == position
        and part.panel.row < row
        and fits_on_sheet(part.panel, catalog.saw)
        and follows_rule(part, template.panels[part.panel.row], cabinet, catalog)
    }

    invariant every i in 1..parts.size { parts[i - 1].panel.row < parts[i].panel.row }
    invariant every other, it in template.panels {
      parts.count(part => part.panel.row == other)
        == one_if(other < row and it.applies_to(cabinet.size))
    }

    invariant parts.sum(part => part.count)
      == template.panels[..row].sum(it => panels_from(it, cabinet))

    if not rule.applies_to(cabinet.size) { continue }
    panel = panel_for(position, row, rule, cabinet, catalog)
    parts.push(Part { panel, count: rule.count * cabinet.quantity })
  }

  if parts.is_empty() {
    fail Problem { reason: "“{template.name}” has no panels at this size." }
  }

  Cabinet { size, quantity, label, .. } = cabinet
  Item { name: template.name, size, quantity, label, parts }
}

fn panel_for(item: Size, row: Size, rule: PanelRule, cabinet: Cabinet, catalog: Catalog) -> Panel {
  plywood = catalog.plywood(rule.plywood_id)
  length = side_of(rule.name, rule.length, cabinet.size)
  width = side_of(rule.name, rule.width, cabinet.size)
  panel = Panel {
    item,
    row,
    name: rule.name,
    plywood,
    length,
    width,
    grain_matters: rule.grain_matters,
  }

  if not fits_on_sheet(panel, catalog.saw) { fail too_large(panel, catalog.saw) }
  panel
}

fn side_of(name: Str, side: SideRule, size: CabinetSize) -> Span {
  match side {
    :fixed(length) => length
    :measured(measure) => Span.of(side.applied_to(size)) else fail too_small(name, measure)
  }
}

fn too_small(name: Str, measure: Measure) -> Problem {
  (dimension, allowance) = (measure.dimension.name, measure.allowance)
  shares = measure.shares
    else return Problem { reason: "“{name}” needs a {dimension} of more than {allowance} in." }

  least = allowance + shares.gaps() + Inches(shares.count)
  Problem {
    reason: "“{name}” can't be cut, since each of its {shares.count} shares is less than 1/32 in. It needs a {dimension} of at least {least} in.",
  }
}

fn too_large(panel: Panel, saw: Saw) -> Problem {
  sheet = trimmed(panel.plywood, saw)
  is_for_grain = fits_on_sheet(Panel { ..panel, grain_matters: false }, saw)
  ending = if is_for_grain { " It can't be turned, since its grain matters." } else { "" }
  Problem {
    reason: "“{panel.name}” is {panel.length} × {panel.width} in, and a sheet of {panel.plywood.name} gives only {sheet.length()} × {sheet.width()}.{ending}",
  }
}
