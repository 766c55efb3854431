// A slow model of contact in three dimensions. It shares no geometry with shapes.stet.
import math { pi }
import ./shapes { Hoop, Point, Stone }

// The smoke reaches 0.5 m. The model can be off by a centimeter, so that much is left undecided.
pub fn surely_touches(hoop: Hoop, stone: Stone) -> Bool { comes_within(0.4999, hoop, stone) }
pub fn may_touch(hoop: Hoop, stone: Stone) -> Bool { comes_within(0.51, hoop, stone) }

// Walks all the way around the ring. It takes steps of 2 cm, or longer ones where the stone is
// too far away to be reached.
fn comes_within(reach: F64, hoop: Hoop, stone: Stone) -> Bool {
  var turn = 0.0
  while turn < 2.0 * pi {
    (across, depth) = (hoop.radius * turn.cos(), hoop.radius * turn.sin())
    (x, y) = (hoop.x + across * hoop.tilt.cos(), hoop.y + across * hoop.tilt.sin())
    room = distance(stone, (x - stone.x).hypot(depth), y) - reach
    if room <= 0.0 { return true }
    turn += max(room, 0.02) / hoop.radius
  }

  false
}

// Whether `place` is on the stone, as seen from the side, and in smoke that touches that stone.
pub fn meet_at(place: Point, hoop: Hoop, stone: Stone) -> Bool {
  if distance(stone, (place.x - stone.x).abs(), place.y) > 0.001 { return false }
  var turn = 0.0
  while turn < 2.0 * pi {
    (across, depth) = (hoop.radius * turn.cos(), hoop.radius * turn.sin())
    (x, y) = (hoop.x + across * hoop.tilt.cos(), hoop.y + across * hoop.tilt.sin())
    is_touching = distance(stone, (x - stone.x).hypot(depth), y) <= 0.51
    if is_touching and (x - place.x).hypot(y - place.y) <= 0.51 { return true }
    turn += 0.02 / hoop.radius
  }

  false
}

// A stone is a stack of discs. The nearest is level with the point, or square to the stone's side.
fn distance(stone: Stone, from_axis: F64, y: F64) -> F64 {
  (rise, height) = (y - stone.bottom, stone.top - stone.bottom)
  flare = (stone.top_radius - stone.bottom_radius) / height
  square = (rise + flare * (from_axis - stone.bottom_radius)) / (1.0 + flare * flare)
  var nearest = 1e9
  for disc in [rise.clamp(0.0, height), square.clamp(0.0, height)] {
    outside = max(from_axis - stone.bottom_radius - flare * disc, 0.0)
    nearest = min(nearest, outside.hypot(rise - disc))
  }

  nearest
}
