// How figures are written on every screen.
import locale
import ../../share/catalog { Dollars }
import ../../share/inches { Inches }
import ../../share/sheet { Panel }
import ../../src/plywood { ListedPlywood }
import ../../share/template { CabinetSize, Measure, Shares, SideRule, SizeRange }

pub fn money(amount: Dollars) -> Text { locale.money(amount, "USD") }

pub fn by(length: Inches, width: Inches) -> Text { "{length} × {width} in" }

pub fn outside_size(size: CabinetSize) -> Text {
  "{size.width} W × {size.height} H × {size.depth} D"
}

// As in “3/4 maple, along the grain”.
pub fn material(plywood_id: Str, grain_matters: Bool, plywoods: [ListedPlywood]) -> Text {
  name = plywoods.first_where(listed => listed.id == plywood_id)?.plywood.name else ""
  "{name}, {if grain_matters { "along the grain" } else { "may be turned" }}"
}

pub fn formula(side: SideRule) -> Text {
  match side {
    :fixed(length) => "fixed {length}"
    :measured(measure) => measure_formula(measure)
  }
}

fn measure_formula(measure: Measure) -> Text {
  Measure { dimension, allowance, shares } = measure
  whole: Text = if allowance == 0 { dimension.name } else { "{dimension.name} − {allowance}" }
  match shares {
    some(Shares { count, gap }) => "(one of {count} shares of {whole}, gap {gap})"
    none => if allowance == 0 { whole } else { "({whole})" }
  }
}

// As in “a width over 12 and up to 18”.
pub fn sizes_in(range: SizeRange) -> Text {
  var ends = List<Text>()
  if range.over is some(over) { ends.push("over {over}") }
  if range.up_to is some(up_to) { ends.push("up to {up_to}") }
  "a {range.dimension.name} {ends.join(" and ")}"
}

pub fn sheet_count(count: Int) -> Text { count.with_noun("sheet", "sheets") }

// Names a panel by its line of the job and its row of the template, as in 3B.
pub fn mark(panel: Panel) -> Text { "{panel.item + 1}{Char(u8(Int('A') + panel.row))}" }
