// When a sinking ring stops.
//
// A ring that comes down over a tower stays at the spire's foot until it's flat, and can be judged.
// It stops in the meter above the foot as soon as it has room there, and on the foot itself if not.
import ./course { Course, Tower }
import ./shapes { Hoop }

// Where a ring gets to in a tick that would otherwise sink it from `start` to `end`.
pub fn stop_at_foot(course: Course, start: Hoop, end: Hoop) -> Hoop {
  claim every tower in course.towers {
    if is_around_axis(start, tower) and end.y < tower.height < start.y { result.y >= tower.height }
  }

  claim if any tower in course.towers { is_waiting_at_foot(start, tower) } {
    identical(result, Hoop { ..end, y: start.y })
  } else {
    identical(result, end) or any tower in course.towers {
      end.y < tower.height < start.y and identical(result, cut_short(start, end, tower.height))
    }
  }

  // A ring that's at a foot already still tips and drifts, but sinks no farther.
  if course.towers.any(tower => is_waiting_at_foot(start, tower)) {
    return Hoop { ..end, y: start.y }
  }

  // Any other stops on the first foot that it would pass. A wind can give it room at the last
  // moment, so it could otherwise be too high to score at one tick, and too low at the next.
  var stop = end
  for tower in course.towers {
    if stop.y < tower.height < start.y and is_around_axis(start, tower) {
      stop = cut_short(start, end, tower.height)
    }
  }

  stop
}

// Whether the tower's axis goes through the ring, at any height. Its stone needn't clear the smoke.
pub fn is_around_axis(hoop: Hoop, tower: Tower) -> Bool {
  (hoop.x - tower.x).abs() < hoop.radius * hoop.tilt.cos()
}

// A ring that's still tipping waits on the foot even if it has no room, since a wind may give it
// some. The heights can be compared exactly, because `cut_short` has put it at just that height.
fn is_waiting_at_foot(hoop: Hoop, tower: Tower) -> Bool {
  tower.would_be_ringed_by(hoop)
    or (hoop.y == tower.height and hoop.tilt != 0.0 and is_around_axis(hoop, tower))
}

// The ring stops at exactly this height, and has drifted only as far as it had by then.
fn cut_short(start: Hoop, end: Hoop, y: F64) -> Hoop {
  Hoop { ..end, x: start.x + (end.x - start.x) * (start.y - y) / (start.y - end.y), y }
}
