import ../share/inches { inch }
import ../share/plan { percent_used }
import ../share/template { SizeRange }
import ./audit { can_be_built }
import ./helpers/samples {
  DrawnBox, box_template, boxes, cabinets_of, four_by_eight, less, loose, plan_of, sample_catalog,
  share, sized,
}

fn reason_against(cabinets: [Cabinet], saw: Saw = Saw {}) -> Text {
  _ = plan_of(cabinets, sample_catalog(saw)) catch problem { return problem.reason }
  ""
}

test "a cabinet's panels are its dimensions less the allowances, times its quantity" {
  parts = cabinet_item(0, boxes(3, sized(30, 36, 24)), sample_catalog()).parts
  expect parts.map(it => "{it.count} {it.panel.name} {it.panel.length} x {it.panel.width}")
    == ["6 Side 36 x 24", "3 Shelf 28 1/2 x 23", "3 Back 35 1/2 x 29 1/2"]
}

test "each item has its own template's name and its own cabinet's label" {
  var catalog = sample_catalog()
  catalog.templates["shelves"] = Template {
    ..box_template(),
    name: "Shelves",
    panels: [box_template().panels[1]],
  }

  island = Cabinet { ..boxes(1, sized(30, 36, 24), "shelves"), label: "Island" }
  plan = plan_of([island, boxes(1, sized(30, 36, 24))], catalog)
  expect plan.items.map(it => "{it.name} ({it.label})") == ["Shelves (Island)", "Box ()"]
  expect plan.items.map(it => it.parts.map(part => part.panel.name).join(", "))
    == ["Shelf", "Side, Shelf, Back"]
}

// Two 24-inch sides and a blade are wider than a sheet, so each sheet gives only two sides.
test "the price is that of the sheets that it takes, which is more than the area suggests" {
  plan = plan_of([boxes(3, sized(30, 36, 24))], sample_catalog())
  expect plan.charges().map(it => (it.plywood.name[..], it.sheet_count, it.by_area, it.amount))
    == [("Birch", 3, 2, 240), ("Backer", 1, 1, 30)]
  expect plan.total == 270 and plan.panel_count() == 12
  expect percent_used(plan.sheets) == 55
}

test "a job with no cabinets costs nothing" {
  plan = plan_of([], sample_catalog())
  expect plan.total == 0 and plan.charges().is_empty() and percent_used(plan.sheets) == 0
}

test "one panel that can't be cut stops the whole estimate, and is named" {
  good = boxes(1, sized(30, 36, 24))
  expect reason_against([good, boxes(1, sized(30, 36, 1))])
    == "“Shelf” needs a depth of more than 1 in."
  expect reason_against([good, boxes(1, sized(30, 97, 24))])
    == "“Side” is 97 × 24 in, and a sheet of Birch gives only 96 × 48."
  expect reason_against([boxes(1, sized(30, 36, 49))]).ends_with("since its grain matters.")
}

test "a panel as long as the sheet fits until the edges are trimmed" {
  tall = boxes(1, sized(30, 96, 24))
  expect reason_against([tall]) == ""
  expect reason_against([tall], Saw { trim: inch / 4 }).ends_with("gives only 95 1/2 × 47 1/2.")
}

test "a panel may be as small as 1/32, and fills the sheet if it may be turned" {
  box = sized(30, 36, 24)
  expect reason_against([boxes(1, CabinetSize { ..box, depth: inch + inch / 32 })]) == ""

  var catalog = sample_catalog()
  catalog.templates["box"] = Template { ..box_template(), panels: [box_template().panels[2]] }
  full = CabinetSize { ..box, width: inch * 96 + inch / 2, height: inch * 48 + inch / 2 }
  expect plan_of([boxes(1, full)], catalog).total == 30
  for size in [
    CabinetSize { ..full, width: full.width + inch / 32 },
    CabinetSize { ..full, height: full.height + inch / 32 },
  ] {
    expect plan_of([boxes(1, size)], catalog) fails Problem { .. }
  }
}

fn catalog_with(rule: PanelRule) -> Catalog {
  var catalog = sample_catalog()
  catalog.templates["box"] = Template { ..box_template(), panels: [rule] }
  catalog
}

test "a fixed side is the same at every size" (size: CabinetSize) {
  rail = PanelRule {
    ..box_template().panels[0],
    length: :fixed(inch * 30),
    width: :fixed(inch / 32),
  }

  panel = cabinet_item(0, boxes(1, size), catalog_with(rail)).parts[0].panel
  expect "{panel.length} x {panel.width}" == "30 x 1/32"
}

test "a share may be as small as 1/32, and a cabinet that leaves less says which panel and why" {
  var catalog = catalog_with(PanelRule {
    ..box_template().panels[1],
    name: "Slat",
    length: less(:height),
    width: share(20, :width, 0, inch),
  })

  catalog.plywoods["birch"] = four_by_eight("3/4 maple", 92)
  least = CabinetSize { ..sized(1, 30, 12), width: inch * 19 + inch * 5 / 8 }
  plan = plan_of([boxes(1, least)], catalog)
  expect plan.items[0].parts.map(it => "{it.count} of {it.panel.length} x {it.panel.width}")
    == ["1 of 30 x 1/32"]
  expect plan.total == 92

  width = each(least.width - inch / 32, inch * 19, inch)
  expect plan_of([boxes(1, CabinetSize { ..least, width })], catalog) fails Problem {
    reason: "“Slat” can't be cut, since each of its 20 shares is less than 1/32 in. It needs a width of at least 19 5/8 in.",
  }
}

test "a row that doesn't apply isn't checked or counted, and the others keep their letters" {
  var catalog = sample_catalog(), template = box_template()
  template.panels[1].only_for = SizeRange { dimension: :height, up_to: inch * 30 }
  template.panels[1].length = each(less(:width, inch * 50), :fixed(inch * 200))
  template.panels[1].count = 20
  catalog.templates["box"] = template
  plan = plan_of([boxes(99, sized(30, 36, 24))], catalog)
  expect plan.items[0].parts.map(it => (it.panel.row, it.panel.name[..]))
    == [(0, "Side"), (2, "Back")]
  expect plan.panel_count() == 297 and can_be_built(plan)
  expect plan_of([boxes(1, sized(30, 30, 24))], catalog) fails Problem { .. }
}

test "a loose panel is row A of its own line, and shares the cabinets' sheets" {
  box = Entry.cabinet(boxes(3, sized(30, 36, 24)))
  plan = plan_for([box, :loose(loose("Filler", 30, 3, quantity: 2))], sample_catalog())
  fillers = plan.sheets.flat_map(it => it.placements).filter(it => it.panel.name == "Filler")
  expect fillers.map(
    it => (it.panel.item, it.panel.row, "{it.place.length()} x {it.place.width()}")
  ) == List.filled(2, (1, 0, "30 x 3"))
  expect plan.total == 270 and plan.panel_count() == 14 and can_be_built(plan)
}

test "a loose panel has to fit its sheet, and is turned only if its grain doesn't matter" {
  top = loose("Top", 40, 60)
  expect plan_for([:loose(top)], sample_catalog()) fails Problem {
    reason: "“Top” is 40 × 60 in, and a sheet of Birch gives only 96 × 48. It can't be turned, since its grain matters.",
  }

  expect plan_for([:loose(LoosePanel { ..top, grain_matters: false })], sample_catalog()).total
    == 80
}

test "a job may have 2,000 panels and no more" {
  hundreds = List.filled(10, boxes(50, sized(40, 90, 40)))
  expect reason_against(hundreds + [boxes(1, sized(30, 36, 24))])
    == "This job has 2,004 panels. Split it into jobs of up to 2,000."
  expect plan_of(hundreds, sample_catalog()).panel_count() == 2_000
}

test "the charges add up to the total, and area alone never asks for more sheets" (
  drawn: List<DrawnBox>,
  saw: Saw,
) {
  plan = plan_of(cabinets_of(drawn), sample_catalog(saw))
  expect plan.charges().sum(charge => charge.amount) == plan.total
  expect plan.charges().sum(charge => charge.sheet_count) == plan.sheets.size
  expect plan.charges().all(charge => 1 <= charge.by_area <= charge.sheet_count)
}

test "the same doors cost the same, whichever is listed first" {
  var catalog = sample_catalog()
  door = PanelRule { ..box_template().panels[0], count: 1, width: less(:width) }
  catalog.templates["door"] = Template { ..box_template(), panels: [door] }
  doors = [sized(23, 30, 1), sized(12, 46, 1), sized(30, 23, 1)].map(it => boxes(1, it, "door"))
  expect plan_of(doors, catalog).total == plan_of(doors.reversed(), catalog).total
}

test "loose panels cost the same, wherever they're listed among the cabinets" (
  drawn: List<DrawnBox>,
) {
  cabinets = cabinets_of(drawn[..min(drawn.size, 4)])
  entries = cabinets.flat_map(cabinet => {
    end = LoosePanel {
      ..loose("End", 1, 1),
      length: cabinet.size.height,
      width: cabinet.size.depth,
    }

    [Entry.cabinet(cabinet), Entry.loose(end)]
  })

  expect plan_for(entries, sample_catalog()).total
    == plan_for(entries.reversed(), sample_catalog()).total
}
