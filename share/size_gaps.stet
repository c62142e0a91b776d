// The sizes that a template's rows skip, at which a cabinet may be missing a panel.
import ./inches { Inches, longest }
import ./template { Dimension, SizeRange, Template }

// A whole stretch of sizes that's in none of its dimension's ranges, with one below it and one
// above.
pub data SizeGap { dimension: Dimension, over: Inches, up_to: Inches }

// By dimension, and then from the smallest up.
pub fn gaps_in(template: Template) -> List<SizeGap> {
  // No size that lies between two ranges, and is in none, goes unnamed.
  claim every dimension: Dimension {
    every length: Inches {
      if is_skipped(length, dimension, template) {
        any gap in result {
          gap.dimension == dimension and gap.over < length <= gap.up_to
        }
      }
    }
  }

  // And whatever is named is a whole gap.
  claim every gap in result { is_whole(gap, template) }

  gaps_along(:width, template) + gaps_along(:height, template) + gaps_along(:depth, template)
}

fn gaps_along(dimension: Dimension, template: Template) -> List<SizeGap> {
  claim every length: Inches {
    if is_skipped(length, dimension, template) {
      any gap in result { gap.over < length <= gap.up_to }
    }
  }

  claim every gap in result { gap.dimension == dimension and is_whole(gap, template) }

  limits = template.panels.filter_map(rule => rule.only_for)
  ranges = limits.filter(range => range.dimension == dimension).sorted_by(start_of)
  prove every range: SizeRange { ranges.has(range) == is_range_of(range, dimension, template) }
  var gaps = List<SizeGap>(), reach = end_of(ranges.first() else return [])
  for done, range in ranges {
    invariant any it in ranges { end_of(it) == reach }
    invariant every it in ranges[..done] { end_of(it) <= reach }
    invariant every gap in gaps { gap.dimension == dimension and is_whole(gap, template) }
    invariant every length: Inches {
      if is_skipped(length, dimension, template) and length <= reach {
        any gap in gaps { gap.over < length <= gap.up_to }
      }
    }

    if start_of(range) > reach {
      gaps.push(SizeGap { dimension, over: reach, up_to: start_of(range) })
    }

    reach = max(reach, end_of(range))
  }

  gaps
}

fn start_of(range: SizeRange) -> Inches { range.over else 0 }

fn end_of(range: SizeRange) -> Inches { range.up_to else longest }

spec fn is_range_of(range: SizeRange, dimension: Dimension, template: Template) -> Bool {
  range.dimension == dimension and any rule in template.panels { rule.only_for == range }
}

spec fn is_below(range: SizeRange, length: Inches) -> Bool {
  range.up_to is some(up_to) and up_to < length
}

spec fn is_above(range: SizeRange, length: Inches) -> Bool {
  range.over is some(over) and length <= over
}

// Each of the dimension's ranges is below this length or above it, and there's one of each.
spec fn is_skipped(length: Inches, dimension: Dimension, template: Template) -> Bool {
  (every range: SizeRange {
    if is_range_of(range, dimension, template) {
      is_below(range, length) or is_above(range, length)
    }
  })
    and (any range: SizeRange {
      is_range_of(range, dimension, template) and is_below(range, length)
    })
    and (any range: SizeRange {
      is_range_of(range, dimension, template) and is_above(range, length)
    })
}

// It begins where one range ends, ends where another begins, and has none in it.
spec fn is_whole(gap: SizeGap, template: Template) -> Bool {
  gap.over < gap.up_to
    and (any range: SizeRange {
      is_range_of(range, gap.dimension, template) and range.up_to == gap.over
    })
    and (any range: SizeRange {
      is_range_of(range, gap.dimension, template) and range.over == gap.up_to
    })
    and every range: SizeRange {
      if is_range_of(range, gap.dimension, template) {
        (range.up_to is some(up_to) and up_to <= gap.over) or is_above(range, gap.up_to)
      }
    }
}
