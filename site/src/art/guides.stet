// The marks that help with aiming: the dragon's line, the wind, and where rings were lost.
import browser
import ../rules/replay { Replay, lone_reach }
import ../rules/ring { mouth, point_on_line }
import ../rules/shapes { Point, Stone }
import ../rules/verdict { place_of_loss }
import ./brush { Pen, cross, line, scatter }
import ./camera { Camera }
import ./labels { Label }
import ./smoke { ring_colors }

const limit_mark_length = 6.0

// This shows even where another piece hides the stone.
pub fn draw_outline(pen: Pen, camera: Camera, stone: Stone) {
  pen.stroke_style = "#ffd27a"
  pen.line_width = 2.0 / camera.scale
  pen.begin_path()
  for (x, y) in stone.corners() { pen.line_to(x, y) }
  pen.close_path()
  pen.stroke()
}

pub fn draw_aim(pen: Pen, camera: Camera, angle: F64) {
  end = point_on_line(105.0, angle)
  pen.stroke_style = "rgb(255 255 255 / 0.4)"
  pen.line_width = 1.5 / camera.scale
  pen.set_line_dash([0.05, 1.2])
  line(pen, mouth.x, mouth.y, end.x, end.y)
  pen.set_line_dash(List<F64>())

  (limit, mark) = (off_lone_limit(angle, 0.0), off_lone_limit(angle, limit_mark_length))
  line(pen, limit.x, limit.y, mark.x, mark.y)
}

pub fn aim_label(camera: Camera, angle: F64) -> Label {
  place = off_lone_limit(angle, limit_mark_length + 10.0 / camera.scale)
  Label(camera, "a lone ring's limit", "rgb(255 255 255 / 0.65)", place.x, place.y)
}

// High in the sky, the mark and its words go under the line to keep clear of the level buttons.
fn off_lone_limit(angle: F64, distance: F64) -> Point {
  limit = point_on_line(lone_reach, angle)
  Point { x: limit.x, y: if limit.y > 45.0 { limit.y - distance } else { limit.y + distance } }
}

// A cross stays where each ring of the last volley was lost.
pub fn draw_misses(pen: Pen, camera: Camera, shot: Replay, tick: Int) {
  pen.line_width = 2.5 / camera.scale
  for index, ring in shot.rings_at(tick) {
    if place_of_loss(ring, shot.course) is some(place) {
      pen.stroke_style = "rgb({ring_colors[index]})"
      cross(pen, place.x, place.y, 0.6)
    }
  }
}

pub fn draw_wind(pen: Pen, wind: F64, seconds: F64) {
  if wind == 0.0 { return }
  pen.line_width = 0.14
  for gust in 0..26 {
    laps = seconds / 3.0 + scatter(gust, 1)
    life = laps - laps.floor()
    x = 10.0 + 110.0 * scatter(gust, 2) + wind * 5.0 * life
    y = 8.0 + 48.0 * scatter(gust, 3)
    pen.stroke_style = "rgb(255 255 255 / {1.3 * life * (1.0 - life)})"
    line(pen, x, y, x + wind, y)
  }
}
