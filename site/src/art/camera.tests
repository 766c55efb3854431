test "a pixel is mapped to its place in the world" {
  camera = Camera(1340.0, 700.0)
  expect camera.point_at(280.0, 330.0) == Point { x: 0.0, y: 32.0 }
  expect camera.point_at(1280.0, 650.0) == Point { x: 100.0, y: 0.0 }
}

test "a canvas of any shape shows the whole level" (width: u16, height: u16) {
  camera = Camera(F64(width) + 1.0, F64(height) + 1.0)
  expect camera.left() < -27.9 and camera.right() > 105.9 and camera.top() > 64.9
}
