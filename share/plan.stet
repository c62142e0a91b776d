// A job as it would be cut and priced. A plan has its own copy of everything that it was made from,
// so nothing that changes later can reach it.
import ./catalog { Dollars, Name, Plywood, Saw }
import ./job { Label, Quantity }
import ./sheet { Panel, Sheet, area }
import ./template { CabinetSize }

// A row of the cut list. `count` is for all of its item's cabinets together.
pub data Part { panel: Panel, count: Size }

// A line of the job, with the panels that its template gave.
pub data Item {
  template_name: Name,
  size: CabinetSize,
  quantity: Quantity,
  label: Label,
  parts: List<Part>,
}

pub data Plan { saw: Saw, items: List<Item>, sheets: List<Sheet>, total: Dollars }

// What one kind of plywood adds to a plan's total. `by_area` is how many sheets it would seem to
// take if the panels could be poured onto them.
pub data Charge { plywood: Plywood, sheet_count: Int, amount: Dollars, by_area: Int }

pub fn Plan.charges(self) -> List<Charge> {
  var plywoods = List<Plywood>()
  for sheet in @sheets {
    if not plywoods.has(sheet.plywood) { plywoods.push(sheet.plywood) }
  }

  plywoods.map(plywood => {
    sheets = @sheets.filter(sheet => sheet.plywood == plywood)
    Charge {
      plywood,
      sheet_count: sheets.size,
      amount: plywood.price * sheets.size,
      by_area: sheets.sum(used_area).ceil_div(area(plywood.length, plywood.width)),
    }
  })
}

pub fn Plan.panel_count(self) -> Int { @sheets.sum(sheet => sheet.placements.size) }

fn used_area(sheet: Sheet) -> Int { sheet.placements.sum(placed => placed.panel.area()) }

// How much of these sheets ends up in panels, rounded down.
pub fn percent_used(sheets: [Sheet]) -> Int {
  whole = sheets.sum(sheet => area(sheet.plywood.length, sheet.plywood.width))
  if whole == 0 { 0 } else { sheets.sum(used_area) * 100 / whole }
}
