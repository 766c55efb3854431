const tower = Tower { x: 60.0, height: 15.0, radius: 2.0 }

// Where the ring is, after a tick that would drift it 0.25 m and sink it 0.5 m.
fn after_tick(towers: [Tower], start: Hoop) -> (F64, F64) {
  stop =
    stop_at_foot(Course { towers }, start, Hoop { ..start, x: start.x + 0.25, y: start.y - 0.5 })
  (stop.x, stop.y)
}

test "a ring with room stays in the meter above a spire's foot, and still drifts" {
  expect after_tick([tower], Hoop { x: 60.0, y: 15.75, radius: 4.0, tilt: 0.1 }) == (60.25, 15.75)
  expect after_tick([tower], Hoop { x: 60.0, y: 16.25, radius: 4.0, tilt: 0.1 }) == (60.25, 15.75)
}

test "a ring with no room stops right on a spire's foot, and waits there while it tips" {
  tipping = Hoop { x: 62.0, y: 15.25, radius: 4.0, tilt: 0.1 }
  expect after_tick([tower], tipping) == (62.125, 15.0)
  expect after_tick([tower], Hoop { ..tipping, y: 15.0 }) == (62.25, 15.0)
}

test "a ring sinks past the foot of a spire that's beside it" {
  expect after_tick([tower], Hoop { x: 70.0, y: 15.25, radius: 4.0 }) == (70.25, 14.75)
}

test "a ring that would pass two feet in one tick stops on the higher, in either order" {
  lower = Tower { ..tower, height: 14.875 }
  for towers in [[tower, lower], [lower, tower]] {
    expect after_tick(towers, Hoop { x: 62.0, y: 15.25, radius: 4.0 }) == (62.125, 15.0)
  }
}
