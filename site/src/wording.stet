// How figures are written on every screen.
import locale
import ../../share/catalog { Dollars }
import ../../share/inches { Inches }

pub fn money(amount: Dollars) -> Text { locale.money(amount, "USD") }

pub fn by(length: Inches, width: Inches) -> Text { "{length} × {width} in" }
