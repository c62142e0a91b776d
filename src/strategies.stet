// Rules of thumb for where a panel goes. They only choose among places that are right, so a poor
// one can cost a sheet, but can't spoil a layout.
import random { Rng }
import ../share/sheet { Direction, Rect, area }
import ./sawing { Stance }

// Which offcut a panel goes in, and which way round.
pub type Fit =
  | snug                  // the one that it fills most nearly in one direction
  | lengthwise            // the smallest, with its long side along the grain if it may be turned
  | crosswise             // the smallest, with its long side across the grain if it may be turned
  | scattered(salt: u16)  // any one at all, according to the salt

// Which of a panel's two cuts goes across the whole offcut.
pub type Split = rip_first | crosscut_first | largest_offcut

pub data Strategy { fit: Fit, split: Split }

// Each of these is tried for all of a plywood's panels.
pub fn usual_strategies() -> List<Strategy> {
  [Fit.snug, :lengthwise, :crosswise].flat_map(fit => Split.all.map(split => Strategy {
    fit,
    split,
  }))
}

pub fn drawn_strategy(edit rng: Rng) -> Strategy {
  fits = [Fit.snug, :lengthwise, :crosswise, :scattered(u16.wrap(rng.next()))]
  Strategy { fit: fits[rng.below(fits.size)], split: Split.all[rng.below(Split.all.size)] }
}

// The lowest cost wins, and the second number breaks a tie.
pub fn Strategy.cost(self, offcut: Rect, stance: Stance) -> (Int, Int) {
  (right, below) = (Int(offcut.length() - stance.along), Int(offcut.width() - stance.across))
  match @fit {
    :snug => (min(right, below), max(right, below))
    :lengthwise => (offcut.area(), right)
    :crosswise => (offcut.area(), below)
    :scattered(salt) => ((right * 7_919 + below + 1) * salt % 65_521, 0)
  }
}

pub fn Strategy.first_cut(self, offcut: Rect, stance: Stance) -> Direction {
  after_rip = area(offcut.length(), offcut.width() - stance.across)
  after_crosscut = area(offcut.length() - stance.along, offcut.width())
  match @split {
    :rip_first => :rip
    :crosscut_first => :crosscut
    :largest_offcut => if after_rip >= after_crosscut { :rip } else { :crosscut }
  }
}

// Just how one panel is cut. Offcuts that lie in the same place on two sheets serve alike.
pub data Move { offcut: Rect, stance: Stance, first_cut: Direction }

// How the packer is to place one panel.
pub type Advice = follow(Strategy) | make(Move)

pub fn Advice.cost(self, offcut: Rect, stance: Stance) -> (Int, Int) {
  match self {
    :follow(strategy) => strategy.cost(offcut, stance)
    :make(move) => if (offcut, stance) == (move.offcut, move.stance) { (0, 0) } else { (1, 0) }
  }
}

pub fn Advice.first_cut(self, offcut: Rect, stance: Stance) -> Direction {
  match self {
    :follow(strategy) => strategy.first_cut(offcut, stance)
    :make(move) => move.first_cut
  }
}
