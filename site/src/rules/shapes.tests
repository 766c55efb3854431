import math { pi }

const cone = Stone { x: 50.0, bottom: 10.0, top: 14.0, bottom_radius: 3.0, top_radius: 0.0 }

test "the distance to a cone is measured from its nearest part" {
  expect cone.distance_to(Point { x: 49.0, y: 11.0 }) == 0.0
  expect cone.distance_to(Point { x: 50.0, y: 16.0 }) == 2.0
  expect cone.distance_to(Point { x: 51.5, y: 7.0 }) == 3.0
  expect cone.distance_to(Point { x: 44.0, y: 6.0 }) == 5.0

  // This point is 4 across and 3 up from the middle of the slope, and square to it.
  expect cone.distance_to(Point { x: 55.5, y: 15.0 }) == 5.0
}

test "a flat ring touches with either edge, and the thickness of its smoke counts" {
  expect not Hoop { x: 50.0, y: 10.0, radius: 3.6 }.touches(cone)
  expect Hoop { x: 50.0, y: 10.0, radius: 3.5 }.touches(cone)
  expect Hoop { x: each(49.8, 50.2), y: 10.0, radius: 3.6 }.touches(cone)
}

test "an upright ring has to clear the tip" {
  expect not Hoop { x: 50.0, y: 18.6, radius: 4.0, tilt: pi / 2.0 }.touches(cone)
  expect Hoop { x: 50.0, y: 18.4, radius: 4.0, tilt: pi / 2.0 }.touches(cone)
}

// A slow model, which cuts the stone into thin level slices and measures to each.
fn distance_by_slices(stone: Stone, point: Point) -> F64 {
  var nearest = 1e9
  for slice in 0..=1000 {
    share = F64(slice) / 1000.0
    y = stone.bottom * (1.0 - share) + stone.top * share
    radius = stone.bottom_radius * (1.0 - share) + stone.top_radius * share
    x = point.x.clamp(stone.x - radius, stone.x + radius)
    nearest = min(nearest, (point.x - x).hypot(point.y - y))
  }

  nearest
}

test "the distance to any stone matches a slow model" (lower: u8, upper: u8, x: i8, y: u8) {
  stone = Stone {
    x: 2.0,
    bottom: 5.0,
    top: 15.0,
    bottom_radius: F64(lower) / 20.0,
    top_radius: F64(upper) / 20.0,
  }

  point = Point { x: F64(x) / 8.0, y: F64(y) / 10.0 }
  expect (stone.distance_to(point) - distance_by_slices(stone, point)).abs() < 0.02
}
