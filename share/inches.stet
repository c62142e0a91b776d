// Lengths as a cabinet shop writes them, such as 23 1/4. They're counted in whole 32nds of an inch,
// so sums are exact, and a panel that just fits is never lost to rounding.

pub const steps_per_inch = 32

pub type Inches = distinct Int

pub const inch = Inches(steps_per_inch)

// No sheet or cabinet is longer than 20 feet.
pub const longest = inch * 240

// The side of a sheet, a cabinet or a panel.
pub type Span = Inches where 0 < it <= longest, "Enter more than 0 and at most 240 inches."

// A distance that may be nothing, such as an allowance.
pub type Offset = Inches where 0 <= it <= longest, "Enter from 0 to 240 inches."

pub Inches is Shown {
  fn text(self) -> Text {
    if self < 0 { "-{steps_text(Int(-self))}" } else { steps_text(Int(self)) }
  }
}

pub Inches is FromText {
  misfit = "must be inches to the nearest 1/32, as in 23 1/4 or 23.25"

  fn read(text: Str) -> Inches? {
    typed = text.trim()
    Inches(try read_steps((typed.strip_suffix("\"") else typed).trim()))
  }
}

fn steps_text(steps: Int) -> Text {
  (whole, rest) = (steps / steps_per_inch, steps % steps_per_inch)
  if rest == 0 { return "{whole}" }
  if whole == 0 { fraction_text(rest) } else { "{whole} {fraction_text(rest)}" }
}

fn fraction_text(steps: Int) -> Text {
  var top = steps, bottom = steps_per_inch
  while top % 2 == 0 { (top, bottom) = (top / 2, bottom / 2) }
  "{top}/{bottom}"
}

// Reads 23, 23.25, 1/4, 23 1/4 or 23-1/4.
fn read_steps(number: Str) -> Int? {
  // No space may stand beside the dash, since 24 - 1/2 may well mean 23 1/2.
  if number.cut('-') is (whole, some(fraction)) { return read_fraction(whole, fraction) }
  if number.has('/') {
    return match number.words().list() {
      [fraction] => read_fraction("0", fraction)
      [whole, fraction] => read_fraction(whole, fraction)
      else => none
    }
  }

  (whole, some(decimals)) = number.cut('.') else return try read_digits(number) * steps_per_inch
  top = try read_digits("{whole}{decimals}")
  if decimals.size > 6 { return none }
  exact_steps(top, Int(10).pow(decimals.size))
}

fn read_fraction(whole: Str, fraction: Str) -> Int? {
  (above, below) = fraction.cut('/')
  (top, bottom) = (try read_digits(above), try read_digits(try below))

  // 231/4 is far likelier to be 23 1/4 with its space left out than to mean 57 3/4.
  if top >= bottom { return none }
  try read_digits(whole) * steps_per_inch + try exact_steps(top, bottom)
}

// A length that falls between two 32nds is refused, since to round it would change a panel unseen.
fn exact_steps(top: Int, bottom: Int) -> Int? {
  if top * steps_per_inch % bottom != 0 { return none }
  top * steps_per_inch / bottom
}

// The limit keeps the sums above from overflowing.
fn read_digits(digits: Str) -> Int? {
  if digits.size > 15 { return none }
  Int(try digits.parse_digits(10))
}
