// The shapes of smoke and stone, seen from the side. x runs away from the dragon and y runs up
// from the ground, both in meters.
//
// Every ring and stone is round, and is centered on the plane of the picture. So a ring meets a
// stone first at one of the two edges where it crosses that plane, and only those are checked.

// The smoke reaches this far to each side of a ring's center line.
pub const smoke_radius = 0.5

pub data Point { x: F64, y: F64 }

fn Point.distance_to_segment(self, from: Point, to: Point) -> F64 {
  (run, rise) = (to.x - from.x, to.y - from.y)
  length_squared = run * run + rise * rise
  progress = (@x - from.x) * run + (@y - from.y) * rise
  share = if length_squared > 0.0 { (progress / length_squared).clamp(0.0, 1.0) } else { 0.0 }
  (@x - from.x - share * run).hypot(@y - from.y - share * rise)
}

// Where a ring is. `tilt` is the angle of its diameter in radians, and is 0 when it lies flat.
pub data Hoop { x: F64, y: F64, radius: F64, tilt: F64 = 0.0 }

pub fn Hoop.lower_edge(self) -> Point {
  Point { x: @x - @radius * @tilt.cos(), y: @y - @radius * @tilt.sin() }
}

pub fn Hoop.upper_edge(self) -> Point {
  Point { x: @x + @radius * @tilt.cos(), y: @y + @radius * @tilt.sin() }
}

pub fn Hoop.touches(self, stone: Stone) -> Bool {
  stone.distance_to(@lower_edge()) <= smoke_radius
    or stone.distance_to(@upper_edge()) <= smoke_radius
}

// A cylinder, a cone, or a cone with its tip cut off.
pub data Stone { x: F64, bottom: F64, top: F64, bottom_radius: F64, top_radius: F64 }

// This is 0 for a point inside the stone.
fn Stone.distance_to(self, point: Point) -> F64 {
  // A stone is the same on both sides, so the point is mirrored onto its right.
  mirrored = Point { x: (point.x - @x).abs(), y: point.y }
  if @bottom <= point.y <= @top and mirrored.x <= @radius_at(point.y) { return 0.0 }

  foot = Point { x: @bottom_radius, y: @bottom }
  shoulder = Point { x: @top_radius, y: @top }
  to_bottom = mirrored.distance_to_segment(Point { x: 0.0, y: @bottom }, foot)
  to_top = mirrored.distance_to_segment(Point { x: 0.0, y: @top }, shoulder)
  min(mirrored.distance_to_segment(foot, shoulder), min(to_bottom, to_top))
}

pub fn Stone.radius_at(self, y: F64) -> F64 {
  @bottom_radius + (@top_radius - @bottom_radius) * (y - @bottom) / (@top - @bottom)
}
