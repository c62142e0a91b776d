// A template says which panels a cabinet is made of, whatever its size.
import ./catalog { Name }
import ./inches { Inches, Offset, Span }

pub data CabinetSize { width: Span, height: Span, depth: Span }

pub type Dimension = width | height | depth

// One side of a panel is one of the cabinet's dimensions, less an allowance.
pub data SideRule { dimension: Dimension = :width, allowance: Offset = 0 }

pub type PanelCount = Int where 1 <= it <= 20, "Enter from 1 to 20."

// If the grain matters, it runs along the panel's length.
pub data PanelRule {
  key id: Int,
  name: Name,
  count: PanelCount = 1,
  plywood_id: Text,
  length: SideRule,
  width: SideRule,
  grain_matters: Bool = true,
}

// Drawings mark a cabinet's panels with the letters A to Z.
pub const max_panel_rules = 26

pub type PanelRules = List<PanelRule>
  where 1 <= it.size <= max_panel_rules, "A template has from 1 to 26 rows of panels."

// An estimator's form starts from `usual_size`.
pub data Template { name: Name, usual_size: CabinetSize, panels: PanelRules }

// This is zero or less if the allowance uses up the whole dimension.
pub fn SideRule.applied_to(self, size: CabinetSize) -> Inches {
  claim if @dimension is :width { result + @allowance == size.width }
  claim if @dimension is :height { result + @allowance == size.height }
  claim if @dimension is :depth { result + @allowance == size.depth }

  whole = match @dimension {
    :width => size.width
    :height => size.height
    :depth => size.depth
  }

  whole - @allowance
}

pub fn Template.panel_count(self) -> Int { @panels.sum(rule => rule.count) }
