// Turns a job's cabinets into panels, lays those out, and prices the sheets.
import ../share/catalog { Plywood, Saw }
import ../share/inches { Inches, Span }
import ../share/job { Cabinet, max_panels }
import ../share/plan { Item, Part, Plan }
import ../share/sheet { Panel, trimmed }
import ../share/template { CabinetSize, Measure, PanelRule, SideRule, Template }
import ./packing { fits_on_sheet, lay_out }
import ./sheet_rules {
  cuts_give_panels, is_largest_first, is_sound, is_thrifty, one_if, times_drawn, times_in,
  times_wanted,
}

// All that an estimate depends on, besides its cabinets. The maps go by id.
pub data Catalog { saw: Saw, plywoods: Map<Text, Plywood>, templates: Map<Text, Template> }

// The store's rules keep a job or a template from naming something that isn't there.
pub fn Catalog.template(self, id: Str) -> read Template {
  @templates.get(id) else panic("templates aren't deleted")
}

fn Catalog.plywood(self, id: Str) -> read Plywood {
  @plywoods.get(id) else panic("a template's plywood exists")
}

// Why there's no price, in an estimator's words.
pub data Problem { reason: Text }

pub fn plan_for(cabinets: [Cabinet], catalog: Catalog) -> Plan {
  // A job gets a price just when each of its panels can be cut, and there aren't too many.
  claim succeeds == can_be_priced(cabinets, catalog)

  // Nor is a good job lost to a panic or a hang. A sum only panics if it passes 2^63.
  claim never panics except [Catalog.template, Catalog.plywood, prelude.Slice.sum]
  claim terminates

  // Nor does its layout depend on luck, or on how fast the machine is.
  claim never uses Clock
  claim never uses Random

  // Each cabinet gives the panels that its template says, with the names and sizes that it says.
  claim if succeeds {
    result.items.size == cabinets.size
      and every i, item in result.items { is_item_for(item, i, cabinets[i], catalog) }
  }

  // Each of those panels is drawn exactly once, and nothing else is drawn.
  claim if succeeds {
    every panel: Panel {
      times_drawn(result.sheets, panel) == times_wanted(result.items, panel)
    }
  }

  // Every sheet has room for the shop's blade, keeps the grain, and has something on it.
  claim if succeeds {
    result.saw == catalog.saw and every sheet in result.sheets {
      is_sound(sheet, catalog.saw) and not sheet.placements.is_empty()
    }
  }

  // Each sheet's cuts go straight across, and give just its panels and its offcuts.
  claim if succeeds {
    every sheet in result.sheets { cuts_give_panels(sheet, catalog.saw) }
  }

  // Each sheet is cut largest first, and none is begun when an offcut would have done.
  claim if succeeds {
    is_thrifty(result.sheets) and every sheet in result.sheets { is_largest_first(sheet) }
  }

  // The price is that of the sheets drawn.
  claim if succeeds {
    result.total == result.sheets.sum(sheet => sheet.plywood.price)
  }

  var items = List<Item>()
  for i, cabinet in cabinets { items.push(item_for(i, cabinet, catalog)) }

  count = items.sum(item => item.parts.sum(part => part.count))
  if count > max_panels {
    fail Problem {
      reason: "This job has {count.with_commas()} panels. Split it into jobs of up to {max_panels.with_commas()}.",
    }
  }

  sheets = lay_out(panels_of(items), catalog.saw)
  total = sheets.sum(sheet => sheet.plywood.price)
  Plan { saw: catalog.saw, items, sheets, total }
}

pub spec fn can_be_priced(cabinets: [Cabinet], catalog: Catalog) -> Bool {
  (every cabinet in cabinets { can_be_cut(cabinet, catalog) })
    and cabinets.sum(cabinet => panels_in(cabinet, catalog)) <= 2_000
}

spec fn can_be_cut(cabinet: Cabinet, catalog: Catalog) -> Bool {
  catalog.templates.get(cabinet.template_id) is some(template)
    and (any rule in template.panels { rule.applies_to(cabinet.size) })
    and every rule in template.panels {
      if rule.applies_to(cabinet.size) { gives_panel(rule, cabinet.size, catalog) }
    }
}

// The allowances leave something, and it fits on a trimmed sheet in a way that its grain allows.
spec fn gives_panel(rule: PanelRule, size: CabinetSize, catalog: Catalog) -> Bool {
  plywood = catalog.plywoods.get(rule.plywood_id) else return false
  (length, width) = (rule.length.applied_to(size), rule.width.applied_to(size))
  (along, across) = (plywood.length - catalog.saw.trim * 2, plywood.width - catalog.saw.trim * 2)
  length > 0
    and width > 0
    and ((length <= along and width <= across)
      or (not rule.grain_matters and width <= along and length <= across))
}

spec fn panels_in(cabinet: Cabinet, catalog: Catalog) -> Int {
  template = catalog.templates.get(cabinet.template_id) else return 0
  template.panels.sum(rule => if rule.applies_to(cabinet.size) {
    rule.count * cabinet.quantity
  } else {
    0
  })
}

spec fn is_item_for(item: Item, position: Int, cabinet: Cabinet, catalog: Catalog) -> Bool {
  catalog.templates.get(cabinet.template_id) is some(template)
    and item.template_name == template.name
    and item.label == cabinet.label
    and item.size == cabinet.size
    and item.quantity == cabinet.quantity
    and not item.parts.is_empty()
    and (every row, rule in template.panels {
      item.parts.count(part => part.panel.row == row) == one_if(rule.applies_to(cabinet.size))
    })
    and every part in item.parts {
      part.panel.item == position
        and template.panels.get(part.panel.row) is some(rule)
        and follows_rule(part, rule, cabinet, catalog)
    }
}

spec fn follows_rule(part: Part, rule: PanelRule, cabinet: Cabinet, catalog: Catalog) -> Bool {
  part.count == rule.count * cabinet.quantity
    and part.panel.name == rule.name
    and part.panel.length == rule.length.applied_to(cabinet.size)
    and part.panel.width == rule.width.applied_to(cabinet.size)
    and part.panel.grain_matters == rule.grain_matters
    and catalog.plywoods.get(rule.plywood_id) == part.panel.plywood
    and fits_on_sheet(part.panel, catalog.saw)
}

fn panels_of(items: [Item]) -> List<Panel> {
  claim every panel: Panel { result.count_of(panel) == times_wanted(items, panel) }
  claim every panel in result {
    any item in items {
      any part in item.parts { part.panel == panel }
    }
  }

  var panels = List<Panel>()
  for i, item in items {
    invariant every panel: Panel { panels.count_of(panel) == times_wanted(items[..i], panel) }

    for j, part in item.parts {
      invariant every panel: Panel {
        panels.count_of(panel) == times_wanted(items[..i], panel) + times_in(item.parts[..j], panel)
      }

      panels.extend(List.filled(part.count, part.panel))
    }
  }

  panels
}

// Fails if the cabinet has no panels, or one that can't be cut.
pub fn item_for(position: Size, cabinet: Cabinet, catalog: Catalog) -> Item {
  claim succeeds == can_be_cut(cabinet, catalog)
  claim if succeeds { is_item_for(result, position, cabinet, catalog) }

  template = catalog.template(cabinet.template_id)
  var parts = List<Part>()
  for row, rule in template.panels {
    if not rule.applies_to(cabinet.size) { continue }
    panel = panel_for(position, row, rule, cabinet, catalog)
    parts.push(Part { panel, count: rule.count * cabinet.quantity })
  }

  if parts.is_empty() {
    fail Problem { reason: "“{template.name}” has no panels at this size." }
  }

  Cabinet { size, quantity, label, .. } = cabinet
  Item { template_name: template.name, size, quantity, label, parts }
}

fn panel_for(item: Size, row: Size, rule: PanelRule, cabinet: Cabinet, catalog: Catalog) -> Panel {
  plywood = catalog.plywood(rule.plywood_id)
  length = side_of(rule.name, rule.length, cabinet.size)
  width = side_of(rule.name, rule.width, cabinet.size)
  panel = Panel {
    item,
    row,
    name: rule.name,
    plywood,
    length,
    width,
    grain_matters: rule.grain_matters,
  }

  if not fits_on_sheet(panel, catalog.saw) { fail too_large(panel, catalog.saw) }
  panel
}

fn side_of(name: Str, side: SideRule, size: CabinetSize) -> Span {
  match side {
    :fixed(length) => length
    :measured(measure) => Span.of(side.applied_to(size)) else fail too_small(name, measure)
  }
}

fn too_small(name: Str, measure: Measure) -> Problem {
  (dimension, allowance) = (measure.dimension.name, measure.allowance)
  shares = measure.shares
    else return Problem { reason: "“{name}” needs a {dimension} of more than {allowance} in." }

  least = allowance + shares.gaps() + Inches(shares.count)
  Problem {
    reason: "“{name}” can't be cut, since each of its {shares.count} shares is less than 1/32 in. It needs a {dimension} of at least {least} in.",
  }
}

fn too_large(panel: Panel, saw: Saw) -> Problem {
  sheet = trimmed(panel.plywood, saw)
  is_for_grain = fits_on_sheet(Panel { ..panel, grain_matters: false }, saw)
  ending = if is_for_grain { " It can't be turned, since its grain matters." } else { "" }
  Problem {
    reason: "“{panel.name}” is {panel.length} × {panel.width} in, and a sheet of {panel.plywood.name} gives only {sheet.length()} × {sheet.width()}.{ending}",
  }
}
