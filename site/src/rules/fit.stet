// The widths of ring that a tower's label offers.
import ./course { Course, resting_gap, spire_height }
import ./shapes { Hoop, smoke_radius }
import ./verdict { is_snug }

// In tenths of a meter.
pub data Run { narrowest: Int, widest: Int }

// Stone beside a tower can leave it no widths. The tip of another spire can split them in two.
pub data Fit { runs: List<Run> }

// This is wider than any ring gets.
const widest_tried = 300

pub fn fits_of(course: Course) -> List<Fit> {
  List.filled_by(course.towers.size, index => fit_of(index, course))
}

fn fit_of(index: Int, course: Course) -> Fit {
  // The label leaves out no width that would do, and offers none that wouldn't.
  claim every tenths in 0..=widest_tried {
    drops_snugly(tenths, index, course)
      == any run in result.runs { run.narrowest <= tenths <= run.widest }
  }

  claim every run in result.runs { 0 <= run.narrowest <= run.widest <= widest_tried }

  var runs = List<Run>()
  for tenths in 0..=widest_tried {
    invariant every run in runs { 0 <= run.narrowest <= run.widest < tenths }

    // The runs so far hold just the widths so far that would do.
    invariant every tried in 0..tenths {
      drops_snugly(tried, index, course) == any run in runs { run.narrowest <= tried <= run.widest }
    }

    if not drops_snugly(tenths, index, course) { continue }
    if runs.last()?.widest == tenths - 1 {
      runs[runs.size - 1].widest = tenths
    } else {
      runs.push(Run { narrowest: tenths, widest: tenths })
    }
  }

  Fit { runs }
}

// Whether a flat ring scores snugly when it's dropped dead center. It starts just over the spire's
// tip, so rocks beside the tower count, and one that hangs above it doesn't. A taller tower that's
// inside the ring would have caught it first.
fn drops_snugly(tenths: Int, index: Int, course: Course) -> Bool {
  tower = course.towers[index]
  resting = Hoop { x: tower.x, y: tower.height + resting_gap, radius: F64(tenths) / 20.0 }
  dropped = Hoop { ..resting, y: tower.height + spire_height + smoke_radius }
  is_snug(resting, tower)
    and course.tower_ringed_by(resting) == index
    and not course.towers.any(
      other => other.height > tower.height
        and other.would_be_ringed_by(Hoop { ..resting, y: other.height })
    )
    and is_clear_drop(dropped, resting, index, course)
}

// A ring that clears a spire's foot clears the rest of it. Leaving that tower out saves most of the
// work, which is done again at each step of a drag.
fn is_clear_drop(dropped: Hoop, resting: Hoop, index: Int, course: Course) -> Bool {
  rest = Course { ..course, towers: course.towers[..index] + course.towers[index + 1..] }
  not rest.is_touched_by(rest.stop_between(dropped, resting))
}
