// What an estimator writes.
import ./catalog { Name, Note }
import ./template { CabinetSize }

// The notes stay in the shop, and aren't on a quote.
pub data JobDetails { customer: Name, title: Name, notes: Note = "" }

pub type Label = Text where it.char_count() <= 80, "Keep this to 80 characters."
pub type Quantity = Int where 1 <= it <= 99, "Enter from 1 to 99."

// The label may say where the cabinets go.
pub data Cabinet { template_id: Text, size: CabinetSize, quantity: Quantity = 1, label: Label = "" }

// `revision` counts its changes, so one that was changed and changed back isn't taken as untouched.
pub data Line { key id: Text, cabinet: Cabinet, revision: Int = 0 }

// A job is laid out afresh each time that it's shown, and these keep that quick.
pub const max_cabinets = 200
pub const max_panels = 2_000
