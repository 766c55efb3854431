// Small drawing helpers. Everything in this folder draws in the world's meters, with y upward.
import browser
import math { tau }
import ./camera { Camera }

pub type Pen = CanvasRenderingContext2D

pub fn look_through(pen: Pen, camera: Camera, pixel_ratio: F64) {
  scale = camera.scale * pixel_ratio
  pen.set_transform(scale, 0, 0, -scale, -camera.left() * scale, camera.top() * scale)
  pen.line_cap = :round
  pen.line_join = :round
}

pub fn disc(pen: Pen, x: F64, y: F64, radius: F64) { oval(pen, x, y, radius, radius) }

pub fn oval(pen: Pen, x: F64, y: F64, across: F64, up: F64) {
  pen.begin_path()
  pen.ellipse(x, y, across, up, 0, 0, tau)
  pen.fill()
}

pub fn line(pen: Pen, from_x: F64, from_y: F64, to_x: F64, to_y: F64) {
  pen.begin_path()
  pen.move_to(from_x, from_y)
  pen.line_to(to_x, to_y)
  pen.stroke()
}

pub fn cross(pen: Pen, x: F64, y: F64, arm: F64) {
  line(pen, x - arm, y - arm, x + arm, y + arm)
  line(pen, x - arm, y + arm, x + arm, y - arm)
}

pub fn polygon(pen: Pen, corners: [(F64, F64)]) {
  pen.begin_path()
  for (x, y) in corners { pen.line_to(x, y) }
  pen.fill()
}

// A soft light. `rgb` is three numbers, such as "255 200 120".
pub fn glow(pen: Pen, x: F64, y: F64, radius: F64, rgb: Str, opacity: F64) {
  light = pen.create_radial_gradient(x, y, 0, x, y, radius)
  light.add_color_stop(0, "rgb({rgb} / {opacity})")
  light.add_color_stop(0.4, "rgb({rgb} / {opacity * 0.35})")
  light.add_color_stop(1, "rgb({rgb} / 0)")
  pen.fill_style = light
  disc(pen, x, y, radius)
}

// A number from 0 to 1 that looks random, and is always the same for the same arguments. So the
// stars, trees and wisps of smoke need no state.
pub fn scatter(item: Int, trait_number: Int) -> F64 {
  wave = (F64(item) * 127.1 + F64(trait_number) * 311.7).sin() * 43758.5453
  wave - wave.floor()
}
