// The widths of ring that a tower's label offers.
import ./course { Course, Tower, resting_gap, spire_height }
import ./shapes { Hoop, smoke_radius }
import ./verdict { is_snug }

// In tenths of a meter.
pub data Fit { narrowest: Int, widest: Int }

// This is wider than any ring gets.
const widest_tried = 300

pub fn fit_of(tower: Tower, course: Course) -> Fit {
  // The label leaves out no width that would do, and offers none at either end that wouldn't.
  claim drops_snugly(result.narrowest, tower, course) and drops_snugly(result.widest, tower, course)
  claim every tenths in 0..=widest_tried {
    if drops_snugly(tenths, tower, course) { result.narrowest <= tenths <= result.widest }
  }

  widths = List.filled_by(widest_tried + 1, tenths => tenths)
  Fit {
    narrowest: widths.first_where(it => drops_snugly(it, tower, course)) else panic("no ring fits"),
    widest: widths.last_where(it => drops_snugly(it, tower, course)) else panic("no ring fits"),
  }
}

// Whether a flat ring scores snugly when it's dropped dead center. It starts just over the spire's
// tip, so rocks beside the tower count, and one that hangs above it doesn't.
fn drops_snugly(tenths: Int, tower: Tower, course: Course) -> Bool {
  resting = Hoop { x: tower.x, y: tower.height + resting_gap, radius: F64(tenths) / 20.0 }
  dropped = Hoop { ..resting, y: tower.height + spire_height + smoke_radius }
  tower.is_ringed_by(resting)
    and is_snug(resting, tower)
    and not course.is_touched_by(course.stop_between(dropped, resting))
}
