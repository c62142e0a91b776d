// A template says which panels a cabinet is made of, whatever its size.
import server/store
import ./catalog { Name }
import ./inches { Inches, Offset, Span, longest }

pub data CabinetSize { width: Span, height: Span, depth: Span }

pub type Dimension = width | height | depth

pub type ShareCount = Int where 2 <= it <= 20, "Enter from 2 to 20."

// `gap` is what's left between each share and the next.
pub data Shares { count: ShareCount, gap: Offset = 0 }

// One of the cabinet's dimensions less an allowance, or with `shares`, one equal share of that.
pub data Measure { dimension: Dimension = :width, allowance: Offset = 0, shares: Shares? = none }

// One side of a panel either follows the cabinet's size or doesn't.
pub type SideRule = measured(Measure) | fixed(Span)

// The sizes that a row is for. An end that's left out sets no limit.
pub data SizeRange { dimension: Dimension = :width, over: Offset? = none, up_to: Span? = none }
  where over is not none or up_to is not none, "Enter at least one end of the range.",
    (over else 0) < (up_to else longest), "No size can be in this range."

pub type PanelCount = Int where 1 <= it <= 20, "Enter from 1 to 20."

// If the grain matters, it runs along the panel's length.
pub data PanelRule {
  key id: Int,
  name: Name,
  count: PanelCount = 1,
  plywood_id: Text,
  length: SideRule,
  width: SideRule,
  grain_matters: Bool = true,
  only_for: SizeRange? = none,
}

pub PanelRule is store.Row {
  version = 2
  fn upgrade(take old: PanelRuleV1) -> PanelRule {
    PanelRule {
      id: old.id,
      name: old.name,
      count: old.count,
      plywood_id: old.plywood_id,
      length: :measured(old.length),
      width: :measured(old.width),
      grain_matters: old.grain_matters,
    }
  }
}

// A row as it was saved before a side could be fixed.
data PanelRuleV1 {
  key id: Int,
  name: Name,
  count: PanelCount = 1,
  plywood_id: Text,
  length: Measure,
  width: Measure,
  grain_matters: Bool = true,
}

pub PanelRuleV1 is store.Row

// Drawings mark a cabinet's panels with the letters A to Z.
pub const max_panel_rules = 26

pub type PanelRules = List<PanelRule>
  where 1 <= it.size <= max_panel_rules, "A template has from 1 to 26 rows of panels."

// An estimator's form starts from `usual_size`.
pub data Template { name: Name, usual_size: CabinetSize, panels: PanelRules }

fn CabinetSize.along(self, dimension: Dimension) -> Span {
  claim if dimension is :width { result == @width }
  claim if dimension is :height { result == @height }
  claim if dimension is :depth { result == @depth }

  match dimension {
    :width => @width
    :height => @height
    :depth => @depth
  }
}

// This is zero or less if the allowance and the gaps leave too little of the dimension.
pub fn SideRule.applied_to(self, size: CabinetSize) -> Inches {
  claim if self is :fixed(length) { result == length }
  claim if self is :measured(measure) and measure.shares is none {
    result + measure.allowance == size.along(measure.dimension)
  }

  // The shares and their gaps fit in what the allowance leaves, and wouldn't if they were longer.
  claim if self is :measured(measure) and measure.shares is some(shares) {
    room = Int(size.along(measure.dimension)) - Int(measure.allowance)
    shares.taken_by(Int(result)) <= room < shares.taken_by(Int(result) + 1)
  }

  measure = match self {
    :fixed(length) => return length
    :measured(it) => it
  }

  whole = size.along(measure.dimension) - measure.allowance
  shares = measure.shares else return whole
  Inches(Int(whole - shares.gaps()).floor_div(shares.count))
}

pub fn Shares.gaps(self) -> Inches { @gap * (@count - 1) }

// From the start of the first share to the end of the last, in 32nds.
spec fn Shares.taken_by(self, share: Int) -> Int { share * @count + Int(@gap) * (@count - 1) }

pub fn SizeRange.has(self, size: CabinetSize) -> Bool {
  length = size.along(@dimension)
  if @over is some(over) and length <= over { return false }
  length <= (@up_to else longest)
}

pub fn PanelRule.applies_to(self, size: CabinetSize) -> Bool {
  claim if @only_for is none { result }

  // “Up to” includes its length, and “over” doesn't.
  claim if @only_for is some(range) {
    result
      == ((if range.over is some(over) { size.along(range.dimension) > over })
        and (if range.up_to is some(up_to) { size.along(range.dimension) <= up_to }))
  }

  @only_for?.has(size) else true
}

// At its usual size.
pub fn Template.panel_count(self) -> Int {
  @panels.filter(rule => rule.applies_to(@usual_size)).sum(rule => rule.count)
}
