import test_tabs { BrowserTab, css }

// The canvas's pixel for a place in the world. The picture is at least 134 m by 70 m, with x = 41
// in its middle, and the ground 5 m above its bottom.
pub fn pixel_of(tab: BrowserTab, x: F64, y: F64) -> (F64, F64) {
  box = tab.bounding_box(css("canvas"))
  scale = min(box.width / 134.0, box.height / 70.0)
  (box.width / 2.0 + (x - 41.0) * scale, box.height - (y + 5.0) * scale)
}
