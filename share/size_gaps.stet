// The sizes that a template's rows skip, at which a cabinet may be missing a panel.
import ./inches { Inches, longest }
import ./template { Dimension, SizeRange, Template }

// A whole stretch of sizes that's in none of its dimension's ranges, with one below it and one
// above.
pub data SizeGap { dimension: Dimension, over: Inches, up_to: Inches }

// By dimension, and then from the smallest up.
pub fn gaps_in(template: Template) -> List<SizeGap> {
  Dimension.all.flat_map(dimension => gaps_along(dimension, template))
}

fn gaps_along(dimension: Dimension, template: Template) -> List<SizeGap> {
  limits = template.panels.filter_map(rule => rule.only_for)
  ranges = limits.filter(range => range.dimension == dimension).sorted_by(start_of)
  var gaps = List<SizeGap>(), reach = end_of(ranges.first() else return [])
  for range in ranges {
    if start_of(range) > reach {
      gaps.push(SizeGap { dimension, over: reach, up_to: start_of(range) })
    }

    reach = max(reach, end_of(range))
  }

  gaps
}

fn start_of(range: SizeRange) -> Inches { range.over else 0 }

fn end_of(range: SizeRange) -> Inches { range.up_to else longest }
