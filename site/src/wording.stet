// How figures are written on every screen.
import locale
import ../../share/catalog { Dollars }
import ../../share/inches { Inches }
import ../../share/sheet { Panel }
import ../../share/template { CabinetSize, Measure, Shares, SideRule }

pub fn money(amount: Dollars) -> Text { locale.money(amount, "USD") }

pub fn by(length: Inches, width: Inches) -> Text { "{length} × {width} in" }

pub fn outside_size(size: CabinetSize) -> Text {
  "{size.width} W × {size.height} H × {size.depth} D"
}

pub fn formula(side: SideRule) -> Text {
  match side {
    :fixed(length) => "fixed {length}"
    :measured(measure) => measure_formula(measure)
  }
}

fn measure_formula(measure: Measure) -> Text {
  Measure { dimension, allowance, shares } = measure
  whole: Text = if allowance == 0 { dimension.name } else { "{dimension.name} − {allowance}" }
  match shares {
    some(Shares { count, gap }) => "(one of {count} shares of {whole}, gap {gap})"
    none => if allowance == 0 { whole } else { "({whole})" }
  }
}

pub fn sheet_count(count: Int) -> Text { count.with_noun("sheet", "sheets") }

// Names a panel by its line of the job and its row of the template, as in 3B.
pub fn mark(panel: Panel) -> Text { "{panel.item + 1}{Char(u8(Int('A') + panel.row))}" }
