// Which part of the world the canvas shows.
import ../rules/shapes { Point }

// The part of the world that every level fits in, in meters.
pub const left_edge = -28.0
pub const right_edge = 106.0
pub const bottom_edge = -5.0
const world_height = 70.0
const close_up_height = 60.0

// Below this scale, the rings are hard to follow and the labels run into each other.
const roomy_scale = 5.5

const world_middle = (left_edge + right_edge) / 2.0

// `width` and `height` are the canvas's, in CSS pixels, and `scale` is the pixels in a meter.
// `middle` is the x at the center of the canvas. The ground stays at the bottom.
pub data Camera { width: F64, height: F64, scale: F64, middle: F64 }

// A camera that shows the whole level.
pub fn Camera.new(width: F64, height: F64) -> Camera {
  scale = min(width / (right_edge - left_edge), height / world_height)
  Camera { width, height, scale, middle: world_middle }
}

pub fn Camera.is_cramped(self) -> Bool { @scale < roomy_scale }
pub fn Camera.left(self) -> F64 { @middle - @width / @scale / 2.0 }
pub fn Camera.right(self) -> F64 { @middle + @width / @scale / 2.0 }
pub fn Camera.top(self) -> F64 { bottom_edge + @height / @scale }

pub fn Camera.point_at(self, pixel_x: F64, pixel_y: F64) -> Point {
  Point { x: @left() + pixel_x / @scale, y: @top() - pixel_y / @scale }
}

// A small canvas closes in on `x`, by a `share` from 0 to 1. A roomy one stays as it is. Only an
// upright window gives up the sides of the level to get closer.
pub fn Camera.closed_in(self, x: F64, share: F64, is_upright: Bool = true) -> Camera {
  var closest = min(roomy_scale, @height / close_up_height)
  if not is_upright { closest = min(closest, @width / (right_edge - left_edge)) }
  if closest <= @scale { return self }
  scale = @scale + (closest - @scale) * share
  slack = max((right_edge - left_edge - @width / scale) / 2.0, 0.0)
  Camera { ..self, scale, middle: x.clamp(world_middle - slack, world_middle + slack) }
}
