// What an estimator writes.
import server/store
import ./catalog { Name, Note }
import ./inches { Span }
import ./template { CabinetSize }

// The notes stay in the shop, and aren't on a quote.
pub data JobDetails { customer: Name, title: Name, notes: Note = "" }

pub type Label = Text where it.char_count() <= 80, "Keep this to 80 characters."
pub type Quantity = Int where 1 <= it <= 99, "Enter from 1 to 99."

// The label may say where the cabinets go.
pub data Cabinet { template_id: Text, size: CabinetSize, quantity: Quantity = 1, label: Label = "" }

// A panel that's part of no cabinet, such as a filler. If the grain matters, it runs along the
// length.
pub data LoosePanel {
  name: Name,
  plywood_id: Text,
  length: Span,
  width: Span,
  quantity: Quantity = 1,
  grain_matters: Bool = true,
}

pub type Entry = cabinet(Cabinet) | loose(LoosePanel)

pub fn Entry.quantity(self) -> Quantity {
  match self {
    :cabinet(cabinet) => cabinet.quantity
    :loose(panel) => panel.quantity
  }
}

pub table Entry.noun(self) -> Str {
  :cabinet(_) => "cabinet"
  :loose(_)   => "loose panel"
}

// `revision` counts its changes, so one that was changed and changed back isn't taken as untouched.
pub data Line { key id: Text, entry: Entry, revision: Int = 0 }

pub Line is store.Row {
  version = 2
  fn upgrade(take old: LineV1) -> Line {
    Line { id: old.id, entry: :cabinet(old.cabinet), revision: old.revision }
  }
}

// A line as it was saved before there were loose panels.
data LineV1 { key id: Text, cabinet: Cabinet, revision: Int = 0 }

pub LineV1 is store.Row

pub fn Line.cabinet_count(self) -> Int {
  if @entry is :cabinet(cabinet) { cabinet.quantity } else { 0 }
}

// A job is laid out afresh each time that it's shown, and these keep that quick.
pub const max_lines = 200
pub const max_panels = 2_000
