// The evening sky, the mountains and the meadow. None of it is solid.
import browser
import ./brush { Pen, disc, glow, oval, polygon, scatter }
import ./camera { Camera }

pub fn draw_backdrop(pen: Pen, camera: Camera, seconds: F64) {
  draw_sky(pen, camera)
  draw_stars(pen, seconds)
  glow(pen, 24.0, 14.0, 42.0, "255 196 130", 0.6)
  pen.fill_style = "#ffe3ad"
  disc(pen, 24.0, 14.0, 5.5)
  draw_clouds(pen, seconds)
  draw_ridge(pen, camera, 14.0, 1.0, "#96588a")
  draw_ridge(pen, camera, 10.0, 4.0, "#69427a")
  draw_ridge(pen, camera, 5.5, 8.5, "#433064")
  draw_pines(pen)
}

fn draw_sky(pen: Pen, camera: Camera) {
  sky = pen.create_linear_gradient(0, 6, 0, 70)
  sky.add_color_stop(0, "#f7a072")
  sky.add_color_stop(0.15, "#c56882")
  sky.add_color_stop(0.34, "#664182")
  sky.add_color_stop(0.62, "#312a66")
  sky.add_color_stop(1, "#16173d")
  pen.fill_style = sky
  pen.fill_rect(camera.left(), -1, camera.right() - camera.left(), camera.top() + 1.0)
}

fn draw_stars(pen: Pen, seconds: F64) {
  pen.fill_style = "#fff6e0"
  for star in 0..260 {
    (x, y) = (-70.0 + 220.0 * scatter(star, 3), 36.0 + 70.0 * scatter(star, 1))

    // A star behind the heading would look like punctuation.
    if x < 36.0 and y > 50.0 { continue }
    twinkle = 0.6 + 0.3 * (seconds * (0.6 + scatter(star, 2)) + F64(star)).sin()
    pen.global_alpha = twinkle * min((y - 36.0) / 22.0, 1.0)
    disc(pen, x, y, 0.07 + 0.12 * scatter(star, 4))
  }

  pen.global_alpha = 1
}

fn draw_clouds(pen: Pen, seconds: F64) {
  pen.fill_style = "rgb(255 178 170 / 0.11)"
  for cloud in 0..9 {
    lap = F64(cloud) / 9.0 + seconds * (0.001 + 0.001 * scatter(cloud, 5))
    x = -110.0 + 300.0 * (lap - lap.floor())
    y = 19.0 + 14.0 * scatter(cloud, 6)
    oval(pen, x, y, 15.0, 0.9)
    oval(pen, x + 5.0, y + 1.0, 9.0, 1.1)
    oval(pen, x - 8.0, y - 0.8, 11.0, 0.6)
  }
}

fn draw_ridge(pen: Pen, camera: Camera, height: F64, phase: F64, color: Str) {
  pen.fill_style = color
  pen.begin_path()
  pen.move_to(camera.left(), -1)
  var x = camera.left().floor()
  while x < camera.right() + 1.0 {
    peaks = 0.6 * (x * 0.055 + phase).sin().abs() + 0.25 * (x * 0.147 + phase * 2.0).sin().abs()
    pen.line_to(x, height * (1.45 - peaks + 0.02 * (x * 0.8).sin()))
    x += 1.0
  }

  pen.line_to(camera.right(), -1)
  pen.fill()
}

fn draw_pines(pen: Pen) {
  pen.fill_style = "#2a2450"
  for pine in 0..110 {
    x = -80.0 + 240.0 * scatter(pine, 7)
    height = 2.2 + 2.8 * scatter(pine, 8)
    for tier in 0..3 {
      (foot, spread) = (height * 0.25 * F64(tier), height * (0.27 - 0.05 * F64(tier)))
      polygon(pen, [(x - spread, foot), (x + spread, foot), (x, foot + height * 0.5)])
    }
  }
}

pub fn draw_meadow(pen: Pen, camera: Camera) {
  grass = pen.create_linear_gradient(0, 0, 0, -5)
  grass.add_color_stop(0, "#2b4a56")
  grass.add_color_stop(0.2, "#20304a")
  grass.add_color_stop(1, "#17162f")
  pen.fill_style = grass
  pen.fill_rect(camera.left(), -6, camera.right() - camera.left(), 6.1)
}
