// Plain values, which need no server.
import ../../share/catalog { Plywood, Price, Saw }
import ../../share/inches { Offset, inch }
import ../../share/job { Cabinet, Entry, LoosePanel, Quantity }
import ../../share/plan { Plan }
import ../../share/template {
  CabinetSize, Dimension, Measure, PanelRule, ShareCount, Shares, SideRule, Template,
}
import ../estimating { Catalog, plan_for }

pub fn four_by_eight(name: Str, price: Price) -> Plywood {
  Plywood { name, length: inch * 96, width: inch * 48, price }
}

pub fn less(dimension: Dimension, allowance: Offset = 0) -> SideRule {
  :measured(Measure { dimension, allowance })
}

pub fn share(count: ShareCount, dimension: Dimension, allowance: Offset, gap: Offset) -> SideRule {
  :measured(Measure { dimension, allowance, shares: Shares { count, gap } })
}

pub fn sized(width: Int, height: Int, depth: Int) -> CabinetSize {
  CabinetSize { width: inch * width, height: inch * height, depth: inch * depth }
}

// Two sides and a shelf, whose grain matters, and a thinner back that may be turned.
pub fn box_template(thick_id: Str = "birch", thin_id: Str = "backer") -> Template {
  side = PanelRule {
    id: 1,
    name: "Side",
    count: 2,
    plywood_id: thick_id,
    length: less(:height),
    width: less(:depth),
  }

  shelf = PanelRule {
    id: 2,
    name: "Shelf",
    plywood_id: thick_id,
    length: less(:width, inch * 3 / 2),
    width: less(:depth, inch),
  }

  back = PanelRule {
    id: 3,
    name: "Back",
    plywood_id: thin_id,
    length: less(:height, inch / 2),
    width: less(:width, inch / 2),
    grain_matters: false,
  }

  Template { name: "Box", usual_size: sized(30, 36, 24), panels: [side, shelf, back] }
}

pub fn sample_catalog(saw: Saw = Saw {}) -> Catalog {
  var catalog = Catalog { saw, plywoods: Map(), templates: Map() }
  catalog.plywoods["birch"] = four_by_eight("Birch", 80)
  catalog.plywoods["backer"] = four_by_eight("Backer", 30)
  catalog.templates["box"] = box_template()
  catalog
}

pub fn boxes(quantity: Quantity, size: CabinetSize, template_id: Str = "box") -> Cabinet {
  Cabinet { template_id, size, quantity }
}

pub fn loose(
  name: Str,
  length: Int,
  width: Int,
  plywood_id: Str = "birch",
  quantity: Quantity = 1,
) -> LoosePanel {
  LoosePanel { name, plywood_id, length: inch * length, width: inch * width, quantity }
}

pub fn plan_of(cabinets: [Cabinet], catalog: Catalog) -> Plan {
  plan_for(cabinets.map(cabinet => Entry.cabinet(cabinet)), catalog)
}

// Any of these can be cut.
pub data DrawnBox { width: u8, height: u8, depth: u8, quantity: u8 }

pub fn cabinets_of(drawn: [DrawnBox]) -> List<Cabinet> {
  drawn[..min(drawn.size, 20)].map(box => {
    size = sized(Int(box.width) % 43 + 2, Int(box.height) % 92 + 1, Int(box.depth) % 43 + 2)
    boxes(Int(box.quantity) % 3 + 1, size)
  })
}
