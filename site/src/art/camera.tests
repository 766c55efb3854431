test "a pixel is mapped to its place in the world" {
  camera = Camera(1340.0, 700.0)
  expect camera.point_at(280.0, 330.0) == Point { x: 0.0, y: 32.0 }
  expect camera.point_at(1280.0, 650.0) == Point { x: 100.0, y: 0.0 }
}

test "a canvas of any shape shows the whole level" (width: u16, height: u16) {
  camera = Camera(F64(width) + 1.0, F64(height) + 1.0)
  expect camera.left() < -27.9 and camera.right() > 105.9 and camera.top() > 64.9
}

test "only a small canvas closes in, and it stops at the edge of the world" {
  expect Camera(1340.0, 700.0).closed_in(90.0, 1.0) == Camera(1340.0, 700.0)

  phone = Camera(335.0, 300.0)
  expect phone.closed_in(90.0, 0.0) == phone
  expect phone.closed_in(60.0, 1.0) == Camera { ..phone, scale: 5.0, middle: 60.0 }
  expect phone.closed_in(100.0, 1.0).right() == 106.0
}

test "in a sideways window, a canvas of any shape keeps the level's whole width as it closes in" (
  width: u16,
  height: u16,
  x: i8,
  share: u8,
) {
  overview = Camera(F64(width) + 1.0, F64(height) + 1.0)
  camera = overview.closed_in(F64(x), F64(share) / 255.0, is_upright: false)
  expect camera.left() < -27.9 and camera.right() > 105.9 and camera.top() > 54.9
}
