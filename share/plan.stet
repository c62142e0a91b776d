// A job as it would be cut and priced. A plan has its own copy of everything that it was made from,
// so nothing that changes later can reach it.
import json { Json }
import server/store
import ./catalog { Dollars, Name, Plywood, Saw }
import ./job { Label, Quantity }
import ./sheet { Panel, Sheet, area }
import ./template { CabinetSize }

// A row of the list of panels. `count` is for all of its item's cabinets together.
pub data Part { panel: Panel, count: Size }

// A line of the job. A cabinet has its template's name, and a part for each row that applied. A
// loose panel has its own name, no size, and one part. `kind` tells them apart.
pub data Item {
  name: Name,
  size: CabinetSize?,
  quantity: Quantity,
  label: Label,
  parts: List<Part>,
}

// Issued quotes were saved under this name, and their fingerprints are of JSON that has it.
pub Item is Json { name as "template_name" }
pub Item is store.Row { name as "template_name" }

pub type ItemKind = cabinet(CabinetSize) | loose(Panel)

pub fn Item.kind(self) -> ItemKind {
  if @size is some(size) { :cabinet(size) } else { :loose(@parts[0].panel) }
}

pub data Plan { saw: Saw, items: List<Item>, sheets: List<Sheet>, total: Dollars }

// What one kind of plywood adds to a plan's total. `by_area` is how many sheets it would seem to
// take if the panels could be poured onto them.
pub data Charge { plywood: Plywood, sheet_count: Int, amount: Dollars, by_area: Int }

pub fn Plan.charges(self) -> List<Charge> {
  // Each line counts the sheets of its plywood that are drawn, and charges for just those.
  claim every charge in result {
    charge.sheet_count == sheets_of(charge.plywood, @sheets)
      and charge.sheet_count > 0
      and charge.amount == charge.plywood.price * charge.sheet_count
  }

  // Each plywood that's drawn has one line.
  claim every sheet in @sheets { result.count(charge => charge.plywood == sheet.plywood) == 1 }

  // A customer who adds the lines up gets the price of all the sheets, and their number.
  claim result.sum(charge => charge.amount) == @sheets.sum(sheet => sheet.plywood.price)
  claim result.sum(charge => charge.sheet_count) == @sheets.size

  plywoods = plywoods_of(@sheets)
  proof groups_add_up(@sheets, plywoods)
  plywoods.map(plywood => charge_for(plywood, @sheets))
}

// In the order that they're first drawn.
fn plywoods_of(sheets: [Sheet]) -> List<Plywood> {
  claim every plywood: Plywood {
    result.count_of(plywood) == min(sheets_of(plywood, sheets), 1)
  }

  var plywoods = List<Plywood>()
  for done, sheet in sheets {
    invariant every plywood: Plywood {
      plywoods.count_of(plywood) == min(sheets_of(plywood, sheets[..done]), 1)
    }

    if not plywoods.has(sheet.plywood) { plywoods.push(sheet.plywood) }
  }

  plywoods
}

fn charge_for(plywood: Plywood, all_sheets: [Sheet]) -> Charge {
  claim result.plywood == plywood and result.sheet_count == sheets_of(plywood, all_sheets)
  claim result.amount == plywood.price * sheets_of(plywood, all_sheets)

  sheets = all_sheets.filter(sheet => sheet.plywood == plywood)
  Charge {
    plywood,
    sheet_count: sheets.size,
    amount: plywood.price * sheets.size,
    by_area: sheets.sum(used_area).ceil_div(area(plywood.length, plywood.width)),
  }
}

spec fn sheets_of(plywood: Plywood, sheets: [Sheet]) -> Int {
  sheets.count(sheet => sheet.plywood == plywood)
}

// Loose panels, which have no size, don't count. This doesn't call `kind`, since a saved index is
// built by this code, and any edit to it makes the next start read every quote's layout again.
pub fn Plan.cabinet_count(self) -> Int {
  @items.sum(item => if item.size is none { 0 } else { item.quantity })
}

pub fn Plan.panel_count(self) -> Int { @sheets.sum(sheet => sheet.placements.size) }

fn used_area(sheet: Sheet) -> Int { sheet.placements.sum(placed => placed.panel.area()) }

// How much of these sheets ends up in panels, rounded down.
pub fn percent_used(sheets: [Sheet]) -> Int {
  whole = sheets.sum(sheet => area(sheet.plywood.length, sheet.plywood.width))
  if whole == 0 { 0 } else { sheets.sum(used_area) * 100 / whole }
}

// A total is the same whether it's taken by sheet or by plywood.
proof fn groups_add_up(sheets: [Sheet], plywoods: [Plywood]) {
  require every sheet in sheets { plywoods.count_of(sheet.plywood) == 1 }
  claim plywoods.sum(plywood => sheets_of(plywood, sheets)) == sheets.size
  claim plywoods.sum(plywood => plywood.price * sheets_of(plywood, sheets))
    == sheets.sum(sheet => sheet.plywood.price)

  if sheets.size > 0 {
    groups_add_up(sheets[..sheets.size - 1], plywoods)
    last_sheet_adds(sheets, plywoods)
  }
}

proof fn last_sheet_adds(sheets: [Sheet], plywoods: [Plywood]) {
  require sheets.size > 0

  spec earlier = sheets[..sheets.size - 1]
  spec added = sheets[sheets.size - 1].plywood
  claim plywoods.sum(plywood => sheets_of(plywood, sheets))
    == plywoods.sum(plywood => sheets_of(plywood, earlier)) + plywoods.count_of(added)
  claim plywoods.sum(plywood => plywood.price * sheets_of(plywood, sheets))
    == plywoods.sum(plywood => plywood.price * sheets_of(plywood, earlier))
      + added.price * plywoods.count_of(added)

  if plywoods.size > 0 { last_sheet_adds(sheets, plywoods[..plywoods.size - 1]) }
}
