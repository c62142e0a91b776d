// Lays panels out on sheets, largest first. Where each one goes is a guess, so this tries the usual
// strategies, searches on from the best, and keeps whichever layout takes the fewest sheets. The
// claims hold for all of them.
import ../share/catalog { Plywood, Saw }
import ../share/sheet { Panel, Rect, Sheet, trimmed }
import ./sawing { Stance, cut_out, is_workable, stances }
import ./searching { moves_for_fewer_sheets }
import ./sheet_rules {
  could_give, cuts_give_panels, has_room, is_largest_first, is_no_smaller, is_sound, is_thrifty,
  times_drawn,
}
import ./strategies { Advice, Strategy, usual_strategies }

data Spot { sheet: Size, offcut: Size, stance: Stance }

pub fn fits_on_sheet(panel: Panel, saw: Saw) -> Bool {
  spec along = panel.plywood.length - saw.trim * 2
  spec across = panel.plywood.width - saw.trim * 2
  claim result
    == ((panel.length <= along and panel.width <= across)
      or (not panel.grain_matters and panel.width <= along and panel.length <= across))

  stances(panel).any(stance => stance.fits(trimmed(panel.plywood, saw)))
}

// The sheets of each plywood come together, in the order that the panels first name them.
pub fn lay_out(panels: [Panel], saw: Saw) -> List<Sheet> {
  proved require every panel in panels { fits_on_sheet(panel, saw) }

  // Every panel is drawn exactly once, and nothing else is drawn.
  claim every panel: Panel { times_drawn(result, panel) == panels.count_of(panel) }

  // Each is on its own plywood, inside the trim, clear of the others and true to its grain.
  claim every sheet in result { is_sound(sheet, saw) }

  // Each sheet's cuts go straight across, and give just its panels and its offcuts.
  claim every sheet in result { cuts_give_panels(sheet, saw) }

  // No customer pays for a blank sheet.
  claim every sheet in result { not sheet.placements.is_empty() }

  // Nor for a sheet that was begun when an offcut would have done.
  claim is_thrifty(result)

  // Each sheet's panels are cut largest first.
  claim every sheet in result { is_largest_first(sheet) }

  var sheets = List<Sheet>(), waiting: List<Panel> = copy panels
  while not waiting.is_empty() {
    invariant every panel in waiting { fits_on_sheet(panel, saw) }
    invariant every panel: Panel {
      times_drawn(sheets, panel) + waiting.count_of(panel) == panels.count_of(panel)
    }

    invariant is_thrifty(sheets)
    invariant every sheet in sheets {
      every panel in waiting { panel.plywood != sheet.plywood }
    }

    plywood = copy waiting[0].plywood
    batch = waiting.filter(panel => panel.plywood == plywood)
    waiting = waiting.filter(panel => panel.plywood != plywood)
    sheets.extend(pack_best(largest_first(batch), plywood, saw))
  }

  sheets
}

fn largest_first(panels: [Panel]) -> List<Panel> {
  claim is_permutation(result, panels)
  claim every i in 1..result.size { is_no_smaller(result[i - 1], result[i]) }

  // Only panels that lie in just the same ways may tie, or the price would depend on the order in
  // which the cabinets were listed. Those that are harder to place go first.
  panels.sorted_by(panel => {
    longer_side = Int(max(panel.length, panel.width))
    (-panel.area(), -longer_side, not panel.grain_matters, -Int(panel.width))
  })
}

spec fn is_ready_to_pack(panels: [Panel], plywood: Plywood, saw: Saw) -> Bool {
  (every panel in panels { panel.plywood == plywood and fits_on_sheet(panel, saw) })
    and every i in 1..panels.size { is_no_smaller(panels[i - 1], panels[i]) }
}

spec fn is_packing_of(sheets: [Sheet], panels: [Panel], saw: Saw) -> Bool {
  (every panel: Panel { times_drawn(sheets, panel) == panels.count_of(panel) })
    and every sheet in sheets {
      is_sound(sheet, saw) and cuts_give_panels(sheet, saw) and not sheet.placements.is_empty()
    }
}

fn pack_best(panels: [Panel], plywood: Plywood, saw: Saw) -> List<Sheet> {
  proved require is_ready_to_pack(panels, plywood, saw) and not panels.is_empty()
  claim is_packing_of(result, panels, saw)
  claim is_thrifty(result)
  claim every sheet in result { sheet.plywood == plywood and is_largest_first(sheet) }

  // Searching never costs a sheet.
  claim every strategy in usual_strategies() {
    result.size <= pack_by(panels, plywood, saw, strategy).size
  }

  usual = usual_strategies()
  var best = pack_by(panels, plywood, saw, usual[0])
  var winner = usual[0]
  for strategy in usual[1..] {
    sheets = pack_by(panels, plywood, saw, strategy)
    if sheets.size < best.size { (best, winner) = (sheets, strategy) }
  }

  moves =
    moves_for_fewer_sheets(panels, trimmed(plywood, saw), saw, winner, best.size) else return best
  searched = pack(panels, plywood, saw, moves.map(move => Advice.make(move)))
  if searched.size < best.size { searched } else { best }
}

fn pack_by(panels: [Panel], plywood: Plywood, saw: Saw, strategy: Strategy) -> List<Sheet> {
  proved require is_ready_to_pack(panels, plywood, saw)

  pack(panels, plywood, saw, List.filled(panels.size, :follow(strategy)))
}

fn pack(panels: [Panel], plywood: Plywood, saw: Saw, advice: [Advice]) -> List<Sheet> {
  proved require is_ready_to_pack(panels, plywood, saw) and advice.size == panels.size
  claim is_packing_of(result, panels, saw)
  claim is_thrifty(result)
  claim every sheet in result { sheet.plywood == plywood and is_largest_first(sheet) }

  var sheets = List<Sheet>()
  for done, panel in panels {
    invariant every other: Panel { times_drawn(sheets, other) == panels[..done].count_of(other) }
    invariant every sheet in sheets {
      is_workable(sheet, saw) and sheet.plywood == plywood and not sheet.placements.is_empty()
    }

    invariant every sheet in sheets { cuts_give_panels(sheet, saw) }
    invariant is_thrifty(sheets)
    invariant every sheet in sheets {
      is_largest_first(sheet)
        and if done < panels.size {
          is_no_smaller(sheet.placements[sheet.placements.size - 1].panel, panels[done])
        }
    }

    var found = find_spot(sheets, panel, advice[done])
    if found is none {
      sheets.push(Sheet { plywood, offcuts: [trimmed(plywood, saw)] })
      found = find_spot(sheets, panel, advice[done])
    }

    prove found is not none  // So the next line never panics.
    spot = found else panic("every panel fits on a blank sheet")
    edit sheet = sheets[spot.sheet]
    first_cut = advice[done].first_cut(sheet.offcuts[spot.offcut], spot.stance)
    cut_out(edit sheet, spot.offcut, panel, spot.stance, first_cut, saw)
  }

  sheets
}

fn find_spot(sheets: [Sheet], panel: Panel, advice: Advice) -> Spot? {
  claim if result is some(spot) {
    spot.sheet < sheets.size
      and spot.offcut < sheets[spot.sheet].offcuts.size
      and stances(panel).has(spot.stance)
      and spot.stance.fits(sheets[spot.sheet].offcuts[spot.offcut])
  }

  // A new sheet is never begun while an offcut could take the panel.
  claim if result is none {
    every sheet in sheets { not has_room(sheet, panel) }
  }

  ways = stances(panel)
  prove every offcut: Rect {
    could_give(offcut, panel) == any stance in ways { stance.fits(offcut) }
  }

  var best: Spot? = none, least = (0, 0)
  for i, sheet in sheets {
    invariant if best is none {
      every earlier in sheets[..i] { not has_room(earlier, panel) }
    }

    for j, offcut in sheet.offcuts {
      invariant if best is none {
        (every earlier in sheets[..i] { not has_room(earlier, panel) })
          and every tried in sheet.offcuts[..j] { not could_give(tried, panel) }
      }

      for stance in ways {
        if not stance.fits(offcut) { continue }
        cost = advice.cost(offcut, stance)
        if best is none or cost < least {
          (best, least) = (Spot { sheet: i, offcut: j, stance }, cost)
        }
      }
    }
  }

  best
}
