// What an owner sets up: the shop, its saw and its plywood. A form shows the message that follows
// each `where`.
import json { Json }
import ./inches { Inches, inch, longest }

pub type Name = Text
  where not it.is_blank() and it.char_count() <= 80, "Enter a name of up to 80 characters."

// A long name is shortened to make room.
pub fn name_of_copy(name: Name) -> Name { "{name.first_chars(73)} (copy)" }

pub type Note = Text where it.char_count() <= 1_000, "Keep this to 1,000 characters."

pub type Dollars = Decimal(2)
pub type Price = Dollars where 0 < it <= 10_000, "Enter a price from $0.01 to $10,000."

// The lower limit catches a sheet that's entered in feet.
pub type SheetSide = Inches where inch * 12 <= it <= longest, "Enter from 12 to 240 inches."

// A kind of sheet. Its grain runs along its length.
pub data Plywood { name: Name, length: SheetSide, width: SheetSide, price: Price }

pub type Kerf = Inches where 0 < it <= inch / 2, "Enter from 1/32 to 1/2 inch."
pub type Trim = Inches where 0 <= it <= inch * 2, "Enter from 0 to 2 inches."

// `kerf` is the width that the blade turns to dust. `trim` is what's lost from each factory edge,
// including the kerf of that cut.
pub data Saw { kerf: Kerf = inch / 8, trim: Trim = 0 }

// The name and the contact details head each quote.
pub data Shop { name: Name = "Cabinet shop", contact: Note = "", saw: Saw = Saw {} }

pub Shop is Json  // Everyone in the shop may read all of it.
