// The marks that help with aiming: distances, the fit of each spire, and the dragon's line.
import browser
import ../rules/course { Course, Tower }
import ../rules/replay { Replay, lone_reach }
import ../rules/ring { mouth, point_on_line }
import ../rules/verdict { narrowest_fit, place_of_loss, widest_snug_fit }
import ./brush { Pen, cross, label, line, scatter }
import ./camera { Camera }
import ./smoke { ring_colors }

// The widths of ring that fit a spire snugly.
pub fn fit_of(tower: Tower) -> Text {
  "{narrowest_fit(tower).without_exponent()}–{widest_snug_fit(tower).without_exponent()} m"
}

pub fn draw_tower_labels(pen: Pen, camera: Camera, course: Course) {
  for tower in course.towers {
    pen.fill_style = "#fdf3e3"
    if camera.is_cramped() {
      label(pen, camera, fit_of(tower), tower.x, -2.5)
    } else {
      label(pen, camera, "fits {fit_of(tower)}", tower.x, -1.6)
      pen.fill_style = "#b5b0d6"
      label(pen, camera, "at {tower.x.to_fixed(0)} m", tower.x, -1.6 - 15.0 / camera.scale)
    }
  }
}

pub fn draw_aim(pen: Pen, camera: Camera, angle: F64) {
  end = point_on_line(105.0, angle)
  pen.stroke_style = "rgb(255 255 255 / 0.4)"
  pen.line_width = 1.5 / camera.scale
  pen.set_line_dash([0.05, 1.2])
  line(pen, mouth.x, mouth.y, end.x, end.y)
  pen.set_line_dash(List<F64>())

  limit = point_on_line(lone_reach, angle)

  // High in the sky, the words go under the line to keep clear of the level buttons.
  side = if limit.y > 45.0 { -1.0 } else { 1.0 }
  line(pen, limit.x, limit.y, limit.x, limit.y + side * 6.0)
  pen.fill_style = "rgb(255 255 255 / 0.65)"
  label(pen, camera, "a lone ring's limit", limit.x, limit.y + side * (6.0 + 10.0 / camera.scale))
}

// A cross stays where each ring of the last volley was lost.
pub fn draw_misses(pen: Pen, camera: Camera, shot: Replay, tick: Int) {
  pen.line_width = 2.5 / camera.scale
  for index, ring in shot.rings_at(tick) {
    if place_of_loss(ring, shot.course) is some(place) {
      pen.stroke_style = "rgb({ring_colors[index]})"
      cross(pen, place.x, place.y, 0.6)
    }
  }
}

pub fn draw_wind(pen: Pen, wind: F64, seconds: F64) {
  if wind == 0.0 { return }
  pen.line_width = 0.14
  for gust in 0..26 {
    laps = seconds / 3.0 + scatter(gust, 1)
    life = laps - laps.floor()
    x = 10.0 + 110.0 * scatter(gust, 2) + wind * 5.0 * life
    y = 8.0 + 48.0 * scatter(gust, 3)
    pen.stroke_style = "rgb(255 255 255 / {1.3 * life * (1.0 - life)})"
    line(pen, x, y, x + wind, y)
  }
}
