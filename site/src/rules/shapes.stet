// The shapes of smoke and stone, seen from the side. x runs away from the dragon and y runs up
// from the ground, both in meters.
//
// Every ring and stone is round, and is centered on the plane of the picture. A ring's two edges
// are where it crosses that plane, but a tilted ring can also meet a stone in front of it or behind
// it.

// The smoke reaches this far to each side of a ring's center line.
pub const smoke_radius = 0.5

// A moving ring is checked for stone at least this often. Between two checks, a stone can get less
// than a millimeter into its smoke.
const longest_stride = 0.05

pub data Point { x: F64, y: F64 }

// How far a point is across, and up, from the nearest part of something.
data Gap { run: F64, rise: F64 }

fn Gap.length(self) -> F64 { @run.hypot(@rise) }

fn Point.gap_from_segment(self, from: Point, to: Point) -> Gap {
  (run, rise) = (to.x - from.x, to.y - from.y)
  length_squared = run * run + rise * rise
  progress = (@x - from.x) * run + (@y - from.y) * rise
  share = if length_squared > 0.0 { (progress / length_squared).clamp(0.0, 1.0) } else { 0.0 }
  Gap { run: @x - from.x - share * run, rise: @y - from.y - share * rise }
}

// Where a ring is. `tilt` is the angle of its diameter in radians, and is 0 when it lies flat.
pub data Hoop { x: F64, y: F64, radius: F64, tilt: F64 = 0.0 }

pub fn Hoop.lower_edge(self) -> Point {
  Point { x: @x - @radius * @tilt.cos(), y: @y - @radius * @tilt.sin() }
}

pub fn Hoop.upper_edge(self) -> Point {
  Point { x: @x + @radius * @tilt.cos(), y: @y + @radius * @tilt.sin() }
}

pub fn Hoop.is_on_ground(self) -> Bool { @lower_edge().y <= smoke_radius }

// The places that a ring goes through, a stride apart, as it moves evenly to `end`.
pub fn Hoop.way_to(self, end: Hoop) -> List<Hoop> {
  claim result.size >= 1 and identical(result[result.size - 1], end)
  claim every place in result { place.is_headed(self, end) }

  // No part of the ring moves farther than this.
  travel = (end.x - @x).hypot(end.y - @y)
    + (end.radius - @radius).abs()
    + max(@radius, end.radius) * (end.tilt - @tilt).abs()
  strides = (travel / longest_stride).ceil().to_int_clamped(1, 1000)
  var places = List.filled_by(strides - 1, i => @partway_to(end, F64(i + 1) / F64(strides)))
  places.push(end)
  places
}

fn Hoop.partway_to(self, end: Hoop, share: F64) -> Hoop {
  claim if 0.0 < share <= 1.0 { result.is_headed(self, end) }

  Hoop {
    x: @x + (end.x - @x) * share,
    y: @y + (end.y - @y) * share,
    radius: @radius + (end.radius - @radius) * share,
    tilt: @tilt + (end.tilt - @tilt) * share,
  }
}

// Whether a ring's size and height have changed only in the ways that lead from `start` to `end`.
pub spec fn Hoop.is_headed(self, start: Hoop, end: Hoop) -> Bool {
  is_toward(@radius, start.radius, end.radius) and is_toward(@y, start.y, end.y)
}

spec fn is_toward(length: F64, from: F64, to: F64) -> Bool {
  if from.is_finite() {
    (if to >= from { length >= from }) and (if to <= from { length <= from })
  }
}

pub fn Hoop.touches(self, stone: Stone) -> Bool { @contact_with(stone) is not none }

// A place on the stone that's in the ring's smoke, as seen from the side.
//
// Between its edges, a ring bulges away from a stone's axis, and so from its side. That leaves only
// the stone's two ends for the rest of the ring to meet.
pub fn Hoop.contact_with(self, stone: Stone) -> Point? {
  if @is_far_from(stone) { return none }
  @contact_at(-@radius, stone)
    else @contact_at(@radius, stone)
    else @contact_with_end(stone, stone.bottom, stone.bottom_radius)
    else @contact_with_end(stone, stone.top, stone.top_radius)
}

// This settles most cases cheaply, whatever the tilt.
fn Hoop.is_far_from(self, stone: Stone) -> Bool {
  reach = @radius + smoke_radius
  (@x - stone.x).abs() > reach + max(stone.bottom_radius, stone.top_radius)
    or @y - reach > stone.top
    or @y + reach < stone.bottom
}

// `across` picks a place on the ring, by how far along its diameter that is from its center.
fn Hoop.contact_at(self, across: F64, stone: Stone) -> Point? {
  if not (across.abs() <= @radius) { return none }
  depth = (@radius * @radius - across * across).sqrt()

  // The place is swung around the stone's axis, into the plane of the picture.
  (aside, y) = (@x + across * @tilt.cos() - stone.x, @y + across * @tilt.sin())
  from_axis = aside.hypot(depth)
  gap = stone.gap_to(Point { x: stone.x + from_axis, y })
  if not (gap.length() <= smoke_radius) { return none }

  // The nearest part of the stone is then swung back.
  Point { x: stone.x + (from_axis - gap.run) * depth.atan2(aside).cos(), y: y - gap.rise }
}

// An end is a level disc. A ring either passes through it, or comes nearest to its rim.
fn Hoop.contact_with_end(self, stone: Stone, height: F64, rim_radius: F64) -> Point? {
  slope = @tilt.sin()

  // All of a flat ring is at one height, so one of its edges is nearest.
  if slope == 0.0 { return none }

  // The ring lies on a sphere that's centered on the stone's axis. The part of that sphere that's
  // nearest to the rim is straight out from its center.
  to_axis = (@x - stone.x) / slope
  center_y = @y + to_axis * @tilt.cos()
  nearest_y = center_y + @radius.hypot(to_axis) * (height - center_y).atan2(rim_radius).sin()
  @contact_at((height - @y) / slope, stone) else @contact_at((nearest_y - @y) / slope, stone)
}

// A cylinder, a cone, or a cone with its tip cut off.
pub data Stone { x: F64, bottom: F64, top: F64, bottom_radius: F64, top_radius: F64 }

pub fn Stone.corners(self) -> List<(F64, F64)> {
  [
    (@x - @bottom_radius, @bottom),
    (@x + @bottom_radius, @bottom),
    (@x + @top_radius, @top),
    (@x - @top_radius, @top),
  ]
}

pub fn Stone.distance_to(self, point: Point) -> F64 { @gap_to(point).length() }

// There's no gap to a point inside the stone.
fn Stone.gap_to(self, point: Point) -> Gap {
  // A stone is the same on both sides, so the point is mirrored onto its right.
  mirrored = Point { x: (point.x - @x).abs(), y: point.y }
  if @bottom <= point.y <= @top and mirrored.x <= @radius_at(point.y) {
    return Gap { run: 0.0, rise: 0.0 }
  }

  foot = Point { x: @bottom_radius, y: @bottom }
  shoulder = Point { x: @top_radius, y: @top }
  to_bottom = mirrored.gap_from_segment(Point { x: 0.0, y: @bottom }, foot)
  to_top = mirrored.gap_from_segment(Point { x: 0.0, y: @top }, shoulder)
  shorter(mirrored.gap_from_segment(foot, shoulder), shorter(to_bottom, to_top))
}

fn shorter(a: Gap, b: Gap) -> Gap {
  if a.length() <= b.length() { a } else { b }
}

pub fn Stone.radius_at(self, y: F64) -> F64 {
  @bottom_radius + (@top_radius - @bottom_radius) * (y - @bottom) / (@top - @bottom)
}
