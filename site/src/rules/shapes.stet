// The shapes of smoke and stone, seen from the side. x runs away from the dragon and y runs up
// from the ground, both in meters.
//
// Every ring and stone is round, and is centered on the plane of the picture. A ring's two edges
// are where it crosses that plane, but a tilted ring can also meet a stone in front of it or behind
// it.

// The smoke reaches this far to each side of a ring's center line.
pub const smoke_radius = 0.5

// A moving ring is checked for stone at least this often. Between two checks, a stone can get less
// than a millimeter into its smoke.
const longest_stride = 0.05

pub data Point { x: F64, y: F64 }

fn Point.distance_to_segment(self, from: Point, to: Point) -> F64 {
  (run, rise) = (to.x - from.x, to.y - from.y)
  length_squared = run * run + rise * rise
  progress = (@x - from.x) * run + (@y - from.y) * rise
  share = if length_squared > 0.0 { (progress / length_squared).clamp(0.0, 1.0) } else { 0.0 }
  (@x - from.x - share * run).hypot(@y - from.y - share * rise)
}

// Where a ring is. `tilt` is the angle of its diameter in radians, and is 0 when it lies flat.
pub data Hoop { x: F64, y: F64, radius: F64, tilt: F64 = 0.0 }

pub fn Hoop.lower_edge(self) -> Point {
  Point { x: @x - @radius * @tilt.cos(), y: @y - @radius * @tilt.sin() }
}

pub fn Hoop.upper_edge(self) -> Point {
  Point { x: @x + @radius * @tilt.cos(), y: @y + @radius * @tilt.sin() }
}

pub fn Hoop.is_on_ground(self) -> Bool { @lower_edge().y <= smoke_radius }

// The places that a ring goes through, a stride apart, as it moves evenly to `end`.
pub fn Hoop.way_to(self, end: Hoop) -> List<Hoop> {
  claim result.size >= 1 and identical(result[result.size - 1], end)

  // No part of the ring moves farther than this.
  travel = (end.x - @x).hypot(end.y - @y)
    + (end.radius - @radius).abs()
    + max(@radius, end.radius) * (end.tilt - @tilt).abs()
  strides = (travel / longest_stride).ceil().to_int_clamped(1, 1000)
  var places = List.filled_by(strides - 1, i => @partway_to(end, F64(i + 1) / F64(strides)))
  places.push(end)
  places
}

fn Hoop.partway_to(self, end: Hoop, share: F64) -> Hoop {
  Hoop {
    x: @x + (end.x - @x) * share,
    y: @y + (end.y - @y) * share,
    radius: @radius + (end.radius - @radius) * share,
    tilt: @tilt + (end.tilt - @tilt) * share,
  }
}

// Between its edges, a ring bulges away from a stone's axis, and so from its side. That leaves only
// the stone's two ends for the rest of the ring to meet.
pub fn Hoop.touches(self, stone: Stone) -> Bool {
  if @is_far_from(stone) { return false }
  @touches_at(-@radius, stone)
    or @touches_at(@radius, stone)
    or @touches_end(stone, stone.bottom, stone.bottom_radius)
    or @touches_end(stone, stone.top, stone.top_radius)
}

// This settles most cases cheaply, whatever the tilt.
fn Hoop.is_far_from(self, stone: Stone) -> Bool {
  reach = @radius + smoke_radius
  (@x - stone.x).abs() > reach + max(stone.bottom_radius, stone.top_radius)
    or @y - reach > stone.top
    or @y + reach < stone.bottom
}

// `across` picks a place on the ring, by how far along its diameter that is from its center.
fn Hoop.touches_at(self, across: F64, stone: Stone) -> Bool {
  if not (across.abs() <= @radius) { return false }
  depth = (@radius * @radius - across * across).sqrt()

  // The place is swung around the stone's axis, into the plane of the picture.
  from_axis = (@x + across * @tilt.cos() - stone.x).hypot(depth)
  stone.distance_to(Point { x: stone.x + from_axis, y: @y + across * @tilt.sin() }) <= smoke_radius
}

// An end is a level disc. A ring either passes through it, or comes nearest to its rim.
fn Hoop.touches_end(self, stone: Stone, height: F64, rim_radius: F64) -> Bool {
  slope = @tilt.sin()

  // All of a flat ring is at one height, so one of its edges is nearest.
  if slope == 0.0 { return false }

  // The ring lies on a sphere that's centered on the stone's axis. The part of that sphere that's
  // nearest to the rim is straight out from its center.
  to_axis = (@x - stone.x) / slope
  center_y = @y + to_axis * @tilt.cos()
  nearest_y = center_y + @radius.hypot(to_axis) * (height - center_y).atan2(rim_radius).sin()
  @touches_at((height - @y) / slope, stone) or @touches_at((nearest_y - @y) / slope, stone)
}

// A cylinder, a cone, or a cone with its tip cut off.
pub data Stone { x: F64, bottom: F64, top: F64, bottom_radius: F64, top_radius: F64 }

// This is 0 for a point inside the stone.
fn Stone.distance_to(self, point: Point) -> F64 {
  // A stone is the same on both sides, so the point is mirrored onto its right.
  mirrored = Point { x: (point.x - @x).abs(), y: point.y }
  if @bottom <= point.y <= @top and mirrored.x <= @radius_at(point.y) { return 0.0 }

  foot = Point { x: @bottom_radius, y: @bottom }
  shoulder = Point { x: @top_radius, y: @top }
  to_bottom = mirrored.distance_to_segment(Point { x: 0.0, y: @bottom }, foot)
  to_top = mirrored.distance_to_segment(Point { x: 0.0, y: @top }, shoulder)
  min(mirrored.distance_to_segment(foot, shoulder), min(to_bottom, to_top))
}

pub fn Stone.radius_at(self, y: F64) -> F64 {
  @bottom_radius + (@top_radius - @bottom_radius) * (y - @bottom) / (@top - @bottom)
}
