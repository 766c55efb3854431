// Towers and rocks. Each is filled out to the very outline that the rings are checked against.
import browser
import ../rules/course { Tower, spire_height }
import ../rules/shapes { Stone }
import ./brush { Pen, disc, glow, line, polygon, scatter }

// Fills a stone as if it were lit from the left, and paints `details` inside its outline.
fn draw_stone(pen: Pen, stone: Stone, lit: Str, shaded: Str, details: fn()) {
  widest = max(stone.bottom_radius, stone.top_radius)
  shading = pen.create_linear_gradient(stone.x - widest, 0, stone.x + widest, 0)
  shading.add_color_stop(0.15, lit)
  shading.add_color_stop(0.9, shaded)
  pen.fill_style = shading
  polygon(pen, stone.corners())
  pen.save()
  pen.clip()
  details()
  pen.restore()
}

// A tower lights its windows once it has a ring.
pub fn draw_tower(pen: Pen, tower: Tower, is_ringed: Bool) {
  draw_stone(pen, tower.shaft(), "#f3d3b5", "#7c648d", () => draw_joints(pen, tower.shaft()))
  draw_stone(pen, tower.spire(), "#8fd0f5", "#28397e", () => draw_joints(pen, tower.spire()))
  pen.fill_style = "#4b3059"
  pen.fill_rect(tower.x - tower.radius, tower.height - 0.6, tower.radius * 2.0, 0.6)

  var y = tower.height - 3.6
  while y > 2.0 {
    draw_window(pen, tower.x, y, is_ringed)
    if tower.radius > 4.0 {
      for side in [-3.0, 3.0] { draw_window(pen, tower.x + side, y, is_ringed) }
    }

    y -= 4.8
  }
}

fn draw_joints(pen: Pen, stone: Stone) {
  pen.stroke_style = "rgb(60 30 70 / 0.2)"
  pen.line_width = 0.1
  for row in 0..((stone.top - stone.bottom) / 1.2).to_int_clamped(0, 60) + 1 {
    y = stone.bottom + F64(row) * 1.2
    radius = stone.radius_at(y)
    line(pen, stone.x - radius, y, stone.x + radius, y)
    for joint in 0..3 {
      x = stone.x + radius * (F64(joint) * 0.6 - 0.75 + F64(row % 2) * 0.3)
      line(pen, x, y, x, y + 1.2)
    }
  }
}

fn draw_window(pen: Pen, x: F64, y: F64, is_lit: Bool) {
  if is_lit { glow(pen, x, y + 0.7, 4.0, "255 190 70", 0.85) }
  pen.fill_style = if is_lit { "#fff6c2" } else { "#35264f" }
  pen.fill_rect(x - 0.42, y, 0.84, 1.2)
  disc(pen, x, y + 1.2, 0.42)
}

// The pennant streams with the wind, and droops without one. It's cloth, so smoke passes it.
pub fn draw_pennant(pen: Pen, tower: Tower, wind: F64, seconds: F64) {
  (x, y) = (tower.x, tower.height + spire_height)
  flutter = 0.3 * (seconds * (2.0 + wind.abs() * 1.6) + x).sin()
  (reach, droop) = if wind == 0.0 { (1.5, 1.7) } else { (wind * 0.8, 0.4) }
  pen.fill_style = "#ffd98a"
  pen.begin_path()
  pen.move_to(x, y)
  pen.quadratic_curve_to(x + reach / 2.0, y + flutter, x + reach, y - droop - flutter)
  pen.quadratic_curve_to(x + reach / 2.0, y - 1.0 + flutter, x, y - 1.1)
  pen.fill()
}

pub fn draw_rock(pen: Pen, rock: Stone) {
  draw_stone(pen, rock, "#9a7f9c", "#3a3059", () => {
    draw_facets(pen, rock)
    draw_moss(pen, rock)
  })
}

// The corners of a jittered grid that covers the rock.
fn facet_corner(rock: Stone, row: Int, column: Int) -> (F64, F64) {
  corner = row * 7 + column
  y = rock.bottom + 4.5 * (F64(row) - 0.7 * scatter(corner, 9))
  across = F64(column) * 0.5 - 1.4 + 0.35 * scatter(corner, 10)
  (rock.x + rock.radius_at(y.clamp(rock.bottom, rock.top)) * across, y)
}

fn draw_facets(pen: Pen, rock: Stone) {
  for row in 0..((rock.top - rock.bottom) / 4.5).to_int_clamped(0, 20) + 2 {
    for column in 0..5 {
      (low, high) = (facet_corner(rock, row, column), facet_corner(rock, row + 1, column + 1))
      pen.fill_style = "rgb(255 205 190 / {0.13 * scatter(row * 7 + column, 11)})"
      polygon(pen, [low, high, facet_corner(rock, row + 1, column)])
      pen.fill_style = "rgb(25 15 55 / {0.3 * scatter(row * 7 + column, 12)})"
      polygon(pen, [low, high, facet_corner(rock, row, column + 1)])
    }
  }
}

fn draw_moss(pen: Pen, rock: Stone) {
  pen.fill_style = "#4f7d6b"
  for tuft in 0..=16 {
    x = rock.x + rock.top_radius * (F64(tuft) / 8.0 - 1.0)
    disc(pen, x, rock.top, 0.9 + 0.9 * scatter(tuft, 13))
  }
}
