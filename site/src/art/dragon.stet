// The dragon. Its shapes are SVG paths in tenths of a meter, with y downward from its mouth.
import browser
import ../rules/ring { mouth }
import ./brush { Pen, disc, glow, oval }

const hide = "#48b08a"
const dark_hide = "#2f8672"
const belly = "#ffe2a6"
const frill = "#f0745f"
const ink = "#1d2140"

// `angle` is where the head points, in radians. `jolt` is 1 at the height of a hiccup, and
// otherwise falls toward 0.
pub data Pose { angle: F64, jolt: F64 = 0.0, is_delighted: Bool = false }

pub fn draw_dragon(pen: Pen, pose: Pose, seconds: F64) {
  pen.save()
  pen.translate(mouth.x, mouth.y)
  pen.scale(0.1, -0.1)

  flap = if pose.is_delighted { 0.3 * (seconds * 7.0).sin() } else { 0.04 * (seconds * 1.6).sin() }
  draw_wing(pen, 0.5 + flap + 0.2 * pose.jolt, "#b94e5c")
  draw_tail(pen, 0.07 * (seconds * 1.1).sin() + 0.25 * pose.jolt)
  draw_neck(pen, pose)
  draw_body(pen, 1.5 * (seconds * 1.6).sin() - 9.0 * pose.jolt)
  draw_wing(pen, flap + 0.35 * pose.jolt, frill)
  draw_leg(pen)
  draw_head(pen, pose, seconds)
  pen.restore()
}

fn fill(pen: Pen, color: Str, path: Str) {
  pen.fill_style = color
  pen.fill(Path2D(path))
}

fn stroke(pen: Pen, color: Str, width: F64, path: Str) {
  pen.stroke_style = color
  pen.line_width = width
  pen.stroke(Path2D(path))
}

// Draws a limb turned about its joint.
fn hinged(pen: Pen, x: F64, y: F64, turn: F64, draw: fn()) {
  pen.save()
  pen.translate(x, y)
  pen.rotate(turn)
  pen.translate(-x, -y)
  draw()
  pen.restore()
}

fn draw_wing(pen: Pen, turn: F64, color: Str) {
  hinged(pen, -158.0, 80.0, turn, () => {
    fill(
      pen,
      color,
      "M-158 80 q-2 -66 -38 -108 q-48 18 -66 72 q22 -10 30 20 q20 -12 30 18 q20 -12 32 14Z",
    )
    stroke(pen, "#00000026", 3.0, "M-196 -28 q-26 44 -36 92 M-196 -28 q2 56 -6 110")
    stroke(pen, dark_hide, 8.0, "M-158 80 q-2 -66 -38 -108 q-48 18 -66 72")
    fill(pen, belly, "M-202 -28 l2 -16 l10 16Z")
  })
}

fn draw_tail(pen: Pen, turn: F64) {
  hinged(pen, -180.0, 150.0, turn, () => {
    fill(pen, frill, "M-204 252 l-2 -18 q22 4 34 20 q-16 14 -38 14Z")
    fill(pen, hide, "M-184 126 c-48 12 -66 54 -52 94 q10 30 38 34 c-30 -14 -32 -78 22 -86Z")
  })
}

// The neck bends to meet the back of the head, which swings about the mouth.
fn draw_neck(pen: Pen, pose: Pose) {
  (x, y) = (-90.0 * pose.angle.cos() - 10.0 * pose.jolt, 90.0 * pose.angle.sin() - 8.0)
  stroke(pen, hide, 46.0, "M-134 80 Q-138 {y + 22.0} {x} {y}")
  stroke(pen, belly, 15.0, "M-117 80 Q-120 {y + 36.0} {x + 8.0} {y + 14.0}")
}

fn draw_body(pen: Pen, drop: F64) {
  pen.save()
  pen.translate(0, drop)
  fill(pen, frill, "M-186 84 l-22 6 l14 16 l-20 12 l18 12Z")
  fill(
    pen,
    hide,
    "M-150 50 C-190 66 -206 120 -196 150 C-190 174 -100 178 -88 156 C-70 124 -84 70 -110 50Z",
  )
  fill(
    pen,
    belly,
    "M-110 50 C-84 70 -70 124 -88 156 C-98 168 -122 170 -130 162 C-116 130 -116 90 -124 56Z",
  )
  stroke(pen, "#e3b574", 2.5, "M-119 76 l25 -4 M-117 96 l32 -3 M-117 117 l36 -1 M-119 138 l37 1")
  stroke(pen, dark_hide, 14.0, "M-130 88 q16 28 36 20 l14 -8")
  stroke(pen, belly, 3.5, "M-77 93 l5 -4 M-73 100 l6 -1")
  pen.restore()
}

fn draw_leg(pen: Pen) {
  pen.fill_style = dark_hide
  oval(pen, -160.0, 142.0, 33.0, 29.0)
  oval(pen, -140.0, 166.0, 31.0, 9.0)
  stroke(pen, belly, 4.5, "M-113 163 l7 2 M-114 170 l7 2")
}

fn draw_head(pen: Pen, pose: Pose, seconds: F64) {
  pen.translate(-10.0 * pose.jolt, 0)
  pen.rotate(-pose.angle)
  fill(pen, frill, "M-106 -24 l-32 -8 q10 12 -2 22 q14 2 10 16 l24 -6Z")
  fill(pen, "#e3b574", "M-74 -54 q-8 -24 -30 -36 q6 18 8 44Z")
  fill(pen, belly, "M-92 -48 q-18 -20 -46 -20 q16 14 30 38Z")
  fill(pen, "#8a2846", "M-84 0 L-20 -8 L-26 {4.0 + 20.0 * pose.jolt}Z")
  glow(pen, -16.0, 2.0, 70.0, "255 170 70", 0.9 * pose.jolt)
  hinged(pen, -80.0, 2.0, 0.06 + 0.38 * pose.jolt, () => {
    fill(pen, belly, "M-96 -2 L-16 -4 C-14 8 -26 14 -44 16 C-66 20 -92 22 -96 -2Z")
  })

  fill(pen, "white", "M-34 -5 l4 11 l5 -12Z")
  fill(
    pen,
    hide,
    "M-112 -14 c-4 -34 24 -48 46 -42 c14 4 20 16 32 19 c8 -7 26 -5 29 11 q2 20 -13 22 l-44 5 c-12 17 -46 17 -50 -15Z",
  )
  pen.fill_style = "#f5987e"
  oval(pen, -84.0, -6.0, 10.0 + 6.0 * pose.jolt, 7.0 + 6.0 * pose.jolt)
  pen.fill_style = ink
  oval(pen, -18.0, -28.0, 3.5, 2.8)

  is_blinking = (seconds * 1.3).sin() > 0.996
  draw_eye(pen, pose.is_delighted or is_blinking, pose.jolt)
}

fn draw_eye(pen: Pen, is_shut: Bool, jolt: F64) {
  if is_shut {
    stroke(pen, ink, 3.5, "M-80 -28 q10 -13 20 0")
    return
  }

  pen.fill_style = "white"
  oval(pen, -69.0, -32.0, 11.0 + 2.0 * jolt, 13.0 + 3.0 * jolt)
  pen.fill_style = ink
  disc(pen, -65.0, -31.0, 7.0 - 3.0 * jolt)
  pen.fill_style = "white"
  disc(pen, -63.0, -34.0, 2.2)
}
