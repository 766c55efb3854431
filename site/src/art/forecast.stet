// The part of the next flight that the dragon can foresee.
import browser
import math { tau }
import ../rules/course { Course }
import ../rules/lengths
import ../rules/replay { Replay }
import ../rules/ring { Ring }
import ../rules/shapes { Point }
import ../rules/verdict { place_of_loss, width_of }
import ./brush { Pen, cross }
import ./camera { Camera }
import ./labels { Label, Patch }
import ./smoke { foreshortening, ring_colors }

const cross_arm = 0.9

pub fn draw_forecast(pen: Pen, camera: Camera, forecast: Replay, foreseen_ticks: Int) {
  horizon = min(foreseen_ticks, forecast.last_tick())
  for index, ring in forecast.rings_at(horizon) {
    pen.save()
    pen.stroke_style = "rgb({ring_colors[index]})"
    pen.fill_style = "rgb({ring_colors[index]})"
    pen.line_width = 1.5 / camera.scale
    draw_track(pen, forecast, index, horizon)
    draw_ghost(pen, camera, ring, forecast.course)
    pen.restore()
  }
}

// A flying ring is traced by its two edges, and a sinking one by its center.
fn draw_track(pen: Pen, forecast: Replay, index: Int, horizon: Int) {
  var upper = List<Point>(), lower = List<Point>(), descent = List<Point>()
  for tick in 0..=horizon {
    ring = forecast.rings_at(tick).get(index) else continue
    if ring.stage == :flying {
      upper.push(ring.hoop.upper_edge())
      lower.push(ring.hoop.lower_edge())
    } else if ring.stage is :sinking(_) {
      descent.push(Point { x: ring.hoop.x, y: ring.hoop.y })
    }
  }

  pen.global_alpha = 0.06
  follow(pen, upper + lower.reversed())
  pen.fill()
  pen.global_alpha = 0.65
  for edge in [upper, lower] {
    follow(pen, edge)
    pen.stroke()
  }

  pen.set_line_dash([0.5, 0.8])
  follow(pen, descent)
  pen.stroke()
}

fn follow(pen: Pen, points: [Point]) {
  pen.begin_path()
  for point in points { pen.line_to(point.x, point.y) }
}

// The outline is solid only for a ring that will score, and is crossed out for one that will break.
fn draw_ghost(pen: Pen, camera: Camera, ring: Ring, course: Course) {
  hoop = ring.hoop
  pen.global_alpha = 1
  pen.line_width = 2.0 / camera.scale
  if ring.stage is :scored(_) { pen.set_line_dash(List<F64>()) }
  pen.begin_path()
  pen.ellipse(hoop.x, hoop.y, hoop.radius, hoop.radius * foreshortening, hoop.tilt, 0, tau)
  pen.stroke()

  pen.set_line_dash(List<F64>())
  if ring.stage == :broken and place_of_loss(ring, course) is some(place) {
    cross(pen, place.x, place.y, cross_arm)
  }
}

// Where the rings are foreseen to be lost, which is no place for a label.
pub fn cross_patches(forecast: Replay, foreseen_ticks: Int) -> List<Patch> {
  forecast.rings_at(foreseen_ticks)
    .filter_map(ring => place_of_loss(ring, forecast.course))
    .map(place => Patch.around(place.x, place.y, 2.0 * cross_arm, 2.0 * cross_arm))
}

// The width of each ring that's foreseen to end in the picture. It goes to the right of its ring,
// unless that would cut it off.
pub fn width_labels(camera: Camera, forecast: Replay, foreseen_ticks: Int) -> List<Label> {
  var labels = List<Label>()
  for index, ring in forecast.rings_at(foreseen_ticks) {
    hoop = ring.hoop
    if not ring.has_ended() or hoop.x - hoop.radius > camera.right() { continue }
    (text, color) = (lengths.to_a_tenth(width_of(hoop)), "rgb({ring_colors[index]})")
    var label = Label(camera, text, color, hoop.x, hoop.y + 1.2)
    label.patch.left = hoop.x + hoop.radius
    if label.patch.right() > camera.right() {
      label.patch.left = hoop.x - hoop.radius - label.patch.width
    }

    labels.push(label)
  }

  labels
}
