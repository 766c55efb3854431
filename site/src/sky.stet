// The canvas, and the loop that paints it.
import browser
import ./art/brush { Pen, look_through }
import ./art/camera { Camera }
import ./art/scene { draw_scene }
import ./game

// A denser canvas than this costs a phone its frame rate, and soft smoke gains nothing from it.
const max_pixel_ratio = 2.0

pub view Sky() {
  <canvas
    role="img"
    aria-label="A dragon faces distant towers"
    on.mount={await animate(element)}
  ></canvas>
}

fn animate(canvas: HTMLCanvasElement) {
  pen = canvas.get_context("2d") else return
  loop {
    now = await Window.next_frame()
    paint(canvas, pen, now / 1000.0)
  }
}

fn paint(canvas: HTMLCanvasElement, pen: Pen, seconds: F64) {
  if canvas.client_width == 0 or canvas.client_height == 0 { return }
  camera = Camera(F64(canvas.client_width), F64(canvas.client_height))
  pixel_ratio = min(window.device_pixel_ratio, max_pixel_ratio)
  resize(canvas, camera.width * pixel_ratio, camera.height * pixel_ratio)
  look_through(pen, camera, pixel_ratio)
  draw_scene(pen, camera, game.course, seconds)
}

fn resize(canvas: HTMLCanvasElement, width: F64, height: F64) {
  (columns, rows) = (width.to_int_clamped(1, 16384), height.to_int_clamped(1, 16384))
  if canvas.width != columns { canvas.width = columns }
  if canvas.height != rows { canvas.height = rows }
}
