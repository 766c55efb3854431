// The words under each tower: the widths that fit it, and how far out it is.
import ../rules/course { Course, Tower }
import ../rules/fit { Fit, Run }
import ./camera { Camera, right_edge }
import ./labels { Label }

// A line is drawn from the widths to `tied_to`, if it isn't plain whose they are.
pub data Caption { widths: Label, distance: Label?, tied_to: Tower? = none }

// `lead` goes before the widths, if there are any.
pub fn fit_text(fit: Fit, lead: Str = "fits ") -> Text {
  if fit.runs.is_empty() { return "no snug fit" }
  "{lead}{fit.runs.map(run_text).join(", ")} m"
}

fn run_text(run: Run) -> Text {
  if run.narrowest == run.widest { return in_meters(run.widest) }
  "{in_meters(run.narrowest)}–{in_meters(run.widest)}"
}

fn in_meters(tenths: Int) -> Text { (F64(tenths) / 10.0).without_exponent() }

// A cramped picture has nothing but the widths.
pub fn captions_of(camera: Camera, course: Course, fits: [Fit]) -> List<Caption> {
  var widths = List<Label>(), distances = List<Label>()
  for index, tower in course.towers {
    if camera.is_cramped() {
      widths.push(Label(camera, fit_text(fits[index], lead: ""), "#fdf3e3", tower.x, -2.5))
    } else {
      (text, second_line) = ("at {tower.x.without_exponent()} m", -1.6 - 15.0 / camera.scale)
      widths.push(Label(camera, fit_text(fits[index]), "#fdf3e3", tower.x, -1.6))
      distances.push(Label(camera, text, "#b5b0d6", tower.x, second_line))
    }
  }

  (upper, lower) = (in_a_row(widths, camera), in_a_row(distances, camera))
  List.filled_by(upper.size, i => Caption { widths: upper[i], distance: lower.get(i) })
}

// Labels go right to keep clear of each other, and then back if that takes them out of the picture.
fn in_a_row(take labels: List<Label>, camera: Camera) -> List<Label> {
  for i in 1..labels.size {
    labels[i].patch.left = max(labels[i].patch.left, labels[i - 1].patch.right())
  }

  var limit = max(camera.right(), right_edge) - 1.0 / camera.scale
  for i in reverse 0..labels.size {
    limit = min(labels[i].patch.left, limit - labels[i].patch.width)
    labels[i].patch.left = limit
  }

  labels
}
