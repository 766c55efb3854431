import math { pi }
import random
import ./models { may_touch, meet_at, surely_touches }

const cone = Stone { x: 50.0, bottom: 10.0, top: 14.0, bottom_radius: 3.0, top_radius: 0.0 }

test "the distance to a cone is measured from its nearest part" {
  expect cone.distance_to(Point { x: 49.0, y: 11.0 }) == 0.0
  expect cone.distance_to(Point { x: 50.0, y: 16.0 }) == 2.0
  expect cone.distance_to(Point { x: 51.5, y: 7.0 }) == 3.0
  expect cone.distance_to(Point { x: 44.0, y: 6.0 }) == 5.0

  // This point is 4 across and 3 up from the middle of the slope, and square to it.
  expect cone.distance_to(Point { x: 55.5, y: 15.0 }) == 5.0
}

test "a flat ring touches with either edge, and the thickness of its smoke counts" {
  expect not Hoop { x: 50.0, y: 10.0, radius: 3.6 }.touches(cone)
  expect Hoop { x: 50.0, y: 10.0, radius: 3.5 }.touches(cone)
  expect Hoop { x: each(49.8, 50.2), y: 10.0, radius: 3.6 }.touches(cone)
}

test "an upright ring has to clear the tip" {
  expect not Hoop { x: 50.0, y: 18.6, radius: 4.0, tilt: pi / 2.0 }.touches(cone)
  expect Hoop { x: 50.0, y: 18.4, radius: 4.0, tilt: pi / 2.0 }.touches(cone)
}

const isle = Stone { x: 52.0, bottom: 33.0, top: 50.0, bottom_radius: 1.5, top_radius: 13.0 }

test "an overhang touches the sides of a ring whose edges are clear" {
  // The first ring grazes the rim, and the second goes through the top, well inside it.
  hoop = Hoop { x: each(40.5, 41.5), y: 48.0, radius: 5.0, tilt: 1.5708 }
  expect isle.distance_to(hoop.lower_edge()) > 1.5 and isle.distance_to(hoop.upper_edge()) > 1.5
  expect hoop.touches(isle)
}

test "a ring touches a slab that cuts through it, far from any rim" {
  slab = Stone { x: 0.0, bottom: 12.5, top: 13.5, bottom_radius: 20.0, top_radius: 20.0 }
  expect Hoop { x: 0.0, y: 10.0, radius: 5.0, tilt: pi / 2.0 }.touches(slab)
}

test "a rim may poke into a ring's hole, until it reaches the smoke" {
  // The ring's sides are 5 m from the plane, so they're 13.5 m from the axis when x is 39.46.
  expect not Hoop { x: 39.4, y: 50.0, radius: 5.0, tilt: pi / 2.0 }.touches(isle)
  expect Hoop { x: 39.5, y: 50.0, radius: 5.0, tilt: pi / 2.0 }.touches(isle)
}

// Each ring slides all the way past its stone, so it's tried wherever contact begins or ends.
test "any ring touches any stone just when a model in three dimensions says so" (seed: u64) {
  var dice = random.new(seed)
  stone = Stone {
    x: 3.0,
    bottom: 10.0,
    top: 11.0 + 12.0 * dice.float(),
    bottom_radius: F64(dice.below(10)),
    top_radius: F64(dice.below(10)),
  }

  for tilt in [0.0, 0.001, pi / 2.0, pi * dice.float(), pi * dice.float()] {
    (y, radius) = (5.0 + 20.0 * dice.float(), 1.2 + 10.0 * dice.float())
    for step in -100..=100 {
      hoop = Hoop { x: 3.0 + F64(step) / 5.0, y, radius, tilt }
      if hoop.touches(stone) {
        expect may_touch(hoop, stone)
        expect hoop.contact_with(stone) is some(place) and meet_at(place, hoop, stone)
      } else {
        expect not surely_touches(hoop, stone)
      }
    }
  }
}

// A slow model, which cuts the stone into thin level slices and measures to each.
fn distance_by_slices(stone: Stone, point: Point) -> F64 {
  var nearest = 1e9
  for slice in 0..=1000 {
    share = F64(slice) / 1000.0
    y = stone.bottom * (1.0 - share) + stone.top * share
    radius = stone.bottom_radius * (1.0 - share) + stone.top_radius * share
    x = point.x.clamp(stone.x - radius, stone.x + radius)
    nearest = min(nearest, (point.x - x).hypot(point.y - y))
  }

  nearest
}

test "the distance to any stone matches a slow model" (lower: u8, upper: u8, x: i8, y: u8) {
  stone = Stone {
    x: 2.0,
    bottom: 5.0,
    top: 15.0,
    bottom_radius: F64(lower) / 20.0,
    top_radius: F64(upper) / 20.0,
  }

  point = Point { x: F64(x) / 8.0, y: F64(y) / 10.0 }
  expect (stone.distance_to(point) - distance_by_slices(stone, point)).abs() < 0.02
}
