// What the owner sets up: the plywood that the shop buys. A form shows the message that follows
// each `where`.
import ./inches { Span }

pub type Name = Text
  where not it.is_blank() and it.char_count() <= 80, "Enter a name of up to 80 characters."

pub type Dollars = Decimal(2)
pub type Price = Dollars where 0 < it <= 10_000, "Enter a price from $0.01 to $10,000."

// A kind of sheet. Its grain runs along its length.
pub data Plywood { name: Name, length: Span, width: Span, price: Price }
