import test_tabs { BrowserTab, css, open_tab, wait }
import ./helpers { pixel_of }

with test_tabs

fn point_at(tab: BrowserTab, x: F64, y: F64) {
  (column, row) = pixel_of(tab, x, y)
  tab.point_at(css("canvas"), column, row)
}

test "dragging across the sky aims the dragon, as far as its neck allows" {
  tab = open_tab("/")
  wait(50ms)

  // The mouth is 32 m up, and the tangent of 10 degrees is 0.176.
  point_at(tab, 50.0, 40.8)
  tab.pointer_down()
  expect tab.value("direction") == "10"
  point_at(tab, 20.0, 2.0)
  expect tab.value("direction") == "-15"
  tab.pointer_up()
  point_at(tab, 50.0, 32.0)
  expect tab.value("direction") == "-15"
}

test "a touch that is interrupted stops aiming" {
  tab = open_tab("/")
  wait(50ms)
  (column, row) = pixel_of(tab, 60.0, 32.0)
  tab.finger_down(css("canvas"), column, row)
  tab.cancel_touch()
  point_at(tab, 50.0, 45.0)
  expect tab.value("direction") == "0"
}
