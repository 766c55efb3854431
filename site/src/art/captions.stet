// The words under each tower: the widths that fit it, and how far out it is.
import browser
import ../rules/course { Course, Tower }
import ../rules/fit { Fit, Run }
import ../rules/lengths
import ./brush { Pen, line }
import ./camera { Camera, bottom_edge, left_edge, right_edge }
import ./labels { Label, Lettering, Patch, dark_edge }

const plain_color = "#fdf3e3"

// There's one for each tower, and none is a ring's.
const tie_colors: List<Text> = ["#8fd3ff", "#ff9a76", "#c8f56e"]

// A line is drawn from the widths to `tied_to`, if it isn't plain whose they are.
pub data Caption { widths: Label, distance: Label?, tied_to: Tower? = none }

// `lead` goes before the widths, if there are any.
pub fn fit_text(fit: Fit, lead: Str = "fits ") -> Text {
  if fit.runs.is_empty() { return "no snug fit" }
  "{lead}{fit.runs.map(run_text).join(", ")} m"
}

fn run_text(run: Run) -> Text {
  widest = lengths.without_unit(F64(run.widest) / 10.0)
  if run.narrowest == run.widest { return widest }
  "{lengths.without_unit(F64(run.narrowest) / 10.0)}–{widest}"
}

// There's one for each tower, in the same order.
pub fn captions_of(camera: Camera, course: Course, fits: [Fit]) -> List<Caption> {
  var captions = List.filled_by(fits.size, i => caption_under(course.towers[i], fits[i], camera))
  row = in_a_row(captions.map(caption => caption.widths.patch), camera)
  for i, edit caption in captions {
    caption.widths.patch = row[i]
    if edit caption.distance is some(distance) {
      distance.patch.left = row[i].left
      distance.patch.width = row[i].width
    }

    if not is_plainly_under(i, course, row[i]) {
      caption.tied_to = course.towers[i]
      caption.widths.color = tie_colors[i]
    }
  }

  captions
}

// The captions are placed already, and none leaves its tie here. `in_a_row` has set them side by
// side, and a line of widths is clear of the distances below it. But two that abut can overlap by a
// rounding error, which a Lettering doesn't allow, so one may move right by that much.
pub fn lettering_of(captions: [Caption]) -> Lettering {
  var lettering = Lettering()
  for label in captions.map(it => it.widths) + captions.filter_map(it => it.distance) {
    lettering.add(label, :right)
  }

  lettering
}

// A cramped picture has nothing but the widths.
fn caption_under(tower: Tower, fit: Fit, camera: Camera) -> Caption {
  if camera.is_cramped() {
    widths = Label(camera, fit_text(fit, lead: ""), plain_color, tower.x, -2.5)
    return Caption { widths, distance: none }
  }

  line_height = 15.0 / camera.scale
  y = max(-1.6, bottom_edge + 1.5 * line_height)
  at = "at {lengths.exactly(tower.x)}"
  Caption {
    widths: Label(camera, fit_text(fit), plain_color, tower.x, y),
    distance: Label(camera, at, "#b5b0d6", tower.x, y - line_height),
  }
}

// Patches that would overlap give way to both sides alike, and then come back into the picture.
// They're squeezed if it's too narrow for them all.
fn in_a_row(take patches: List<Patch>, camera: Camera) -> List<Patch> {
  left = min(camera.left(), left_edge) + 1.0 / camera.scale
  right = max(camera.right(), right_edge) - 1.0 / camera.scale
  squeeze = min((right - left) / patches.sum(patch => patch.width), 1.0)
  for edit patch in patches { patch.width *= squeeze }

  (rightward, leftward) = (pushed_right(patches, left), pushed_left(patches, right))
  for i, edit patch in patches { patch.left = (rightward[i].left + leftward[i].left) / 2.0 }
  pushed_left(pushed_right(patches, left), right)
}

fn pushed_right(take patches: List<Patch>, from: F64) -> List<Patch> {
  var limit = from
  for edit patch in patches {
    patch.left = max(patch.left, limit)
    limit = patch.right()
  }

  patches
}

fn pushed_left(take patches: List<Patch>, from: F64) -> List<Patch> {
  var limit = from
  for i in reverse 0..patches.size {
    limit = min(patches[i].left, limit - patches[i].width)
    patches[i].left = limit
  }

  patches
}

// Whether this tower stands over the middle half of the patch, and no other over any of it.
fn is_plainly_under(index: Int, course: Course, patch: Patch) -> Bool {
  is_centered = (patch.middle() - course.towers[index].x).abs() <= patch.width / 4.0
  is_centered
    and course.towers.count(
      tower => (patch.middle() - tower.x).abs() < patch.width / 2.0 + tower.radius
    ) == 1
}

// A tie ends in a band around its spire's foot, which shows even where another tower hides it.
pub fn Caption.draw_tie(self, pen: Pen, camera: Camera) {
  tower = @tied_to else return
  for (color, pixels) in [(Text(dark_edge), 4.0), (@widths.color, 2.0)] {
    pen.stroke_style = color
    pen.line_width = pixels / camera.scale
    line(pen, @widths.patch.middle(), @widths.patch.top(), tower.x, tower.height)
    pen.line_width = (pixels + 2.0) / camera.scale
    line(pen, tower.x - tower.radius, tower.height, tower.x + tower.radius, tower.height)
  }
}
