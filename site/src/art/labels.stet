// The words in the picture. Their size doesn't follow the camera's scale.
import browser
import ./brush { Pen }
import ./camera { Camera }

// In meters, like everything else that's drawn.
pub data Patch { left: F64, bottom: F64, width: F64, height: F64 }

pub fn Patch.around(x: F64, y: F64, width: F64, height: F64) -> Patch {
  Patch { left: x - width / 2.0, bottom: y - height / 2.0, width, height }
}

pub fn Patch.middle(self) -> F64 { @left + @width / 2.0 }
pub fn Patch.right(self) -> F64 { @left + @width }
pub fn Patch.top(self) -> F64 { @bottom + @height }

spec fn Patch.holds(self, x: F64, y: F64) -> Bool {
  @left < x < @left + @width and @bottom < y < @bottom + @height
}

pub fn Patch.overlaps(self, other: Patch) -> Bool {
  // The claim that labels keep apart rests on this.
  claim every x: F64 {
    every y: F64 {
      if @holds(x, y) and other.holds(x, y) { result }
    }
  }

  @left < other.right()
    and other.left < @right()
    and @bottom < other.top()
    and other.bottom < @top()
}

pub data Label { text: Text, color: Text, patch: Patch }

// A label gets this much of its font's size for each character, and is squeezed if a font needs
// more. So it keeps to its patch on any device.
const character_width = 0.58
const margin_pixels = 4.0

// This keeps a word or a line readable over a pale tower or a ring's outline.
pub const dark_edge = "rgb(23 22 47 / 0.8)"

fn font_pixels(camera: Camera) -> F64 {
  if camera.is_cramped() { 10.0 } else { 13.0 }
}

// A label that's centered on a place.
pub fn Label.new(camera: Camera, text: Str, color: Str, x: F64, y: F64) -> Label {
  width = F64(text.char_count()) * character_width * font_pixels(camera) + margin_pixels
  height = font_pixels(camera) + 1.0
  Label { text, color, patch: Patch.around(x, y, width / camera.scale, height / camera.scale) }
}

// Only a Lettering can be drawn, so no label is ever printed over another.
pub type Lettering { pub readonly labels: List<Label> }
  claim every later in 0..@labels.size {
    every earlier in 0..later { not @labels[later].patch.overlaps(@labels[earlier].patch) }
  }

pub fn Lettering.new() -> Lettering { Lettering { labels: [] } }

pub type Way = up | right

// The label moves the given way until it's clear of those before it, and of the `marks`.
pub fn Lettering.add(edit self, label: Label, way: Way, marks: [Patch] = []) {
  claim @labels.size == old @labels.size + 1 and @labels[old @labels.size].text == label.text
  claim every i, was in old @labels { identical(@labels[i], was) }

  taken = @labels.map(other => other.patch) + marks
  var patch = label.patch
  while taken.first_where(other => patch.overlaps(other)) is some(other) {
    match way {
      :up => patch.bottom = other.top()
      :right => patch.left = other.right()
    }
  }

  @labels.push(Label { ..label, patch })
}

pub fn Lettering.draw(self, pen: Pen, camera: Camera) {
  for label in @labels {
    patch = label.patch
    pen.save()
    pen.translate(patch.middle(), patch.bottom + patch.height / 2.0)
    pen.scale(1.0 / camera.scale, -1.0 / camera.scale)
    pen.font = "{font_pixels(camera)}px system-ui, sans-serif"
    pen.text_align = :center
    pen.text_baseline = :middle
    pen.fill_style = label.color
    pen.stroke_style = dark_edge
    pen.line_width = 3
    widest = patch.width * camera.scale - margin_pixels
    pen.stroke_text(label.text, 0, 0, widest)
    pen.fill_text(label.text, 0, 0, widest)
    pen.restore()
  }
}
