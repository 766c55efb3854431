// The rings of a replay, with their wisps and sparks. All of it is worked out from the tick.
import browser
import math { tau }
import ../rules/replay { Replay }
import ../rules/ring { Ring }
import ../rules/shapes { Hoop }
import ./brush { Pen, disc, glow, line, scatter }

// These match .ring-1 to .ring-3 in style.css.
pub const ring_colors: List<Text> = ["255 214 128", "140 240 220", "255 178 226"]

// Seen exactly from the side, a ring would be a line, so it's drawn as if turned a little.
pub const foreshortening = 0.3

const billows = 56
const wisp_ticks = 110

// Stone is painted between the two halves of a ring, so that a spire goes through it.
pub type Half = far | near

// `burst` goes from 0 to 1 as a ring that has missed comes apart.
data Look { hoop: Hoop, rgb: Text, opacity: F64, roll: F64, burst: F64 }

pub fn draw_rings(pen: Pen, replay: Replay, tick: Int, half: Half) {
  var looks = List.filled_by(replay.rings_at(tick).size, ring => look_of(replay, ring, tick))

  // A wide ring is both behind and in front of a narrow one that's passing through it.
  looks.sort_with((a, b) => a.hoop.radius < b.hoop.radius)
  if half == :far { looks.reverse() }
  for look in looks {
    if look.burst < 1.0 { draw_half(pen, look, half) }
  }

  pen.global_alpha = 1
}

fn look_of(replay: Replay, index: Int, tick: Int) -> Look {
  ring = replay.rings_at(tick)[index]
  age = replay.seconds_since(:hiccup, index, tick) else 0.0
  since_end = replay.seconds_since(:ending, index, tick) else 0.0
  spin = F64(ring.vortex.spin)
  Look {
    hoop: Hoop { ..ring.hoop, radius: ring.hoop.radius * min(0.25 + age * 6.0, 1.0) },
    rgb: ring_colors[index],
    opacity: if ring.stage is :scored(_) { 1.0 } else { 0.6 + spin / 1400.0 },
    roll: age * 1.5 - spin * spin / 9000.0,
    burst: if ring.stage is :scored(_) { 0.0 } else { since_end / 1.3 },
  }
}

fn draw_half(pen: Pen, look: Look, half: Half) {
  pen.save()
  pen.translate(look.hoop.x, look.hoop.y)
  pen.rotate(look.hoop.tilt)
  pen.fill_style = "rgb({look.rgb})"
  first = if half == :far { 0 } else { billows / 2 }
  for billow in first..first + billows / 2 { draw_billow(pen, look, billow) }
  pen.restore()
}

fn draw_billow(pen: Pen, look: Look, billow: Int) {
  turn = tau * (F64(billow) + 0.5) / F64(billows)
  roll = look.roll + tau * scatter(billow, 1)
  flung = 7.0 * look.burst.sqrt()
  x = look.hoop.radius * turn.cos() + 0.17 * roll.cos() + flung * (scatter(billow, 2) - 0.5)
  y = look.hoop.radius * turn.sin() * foreshortening
    + 0.2 * roll.sin()
    + flung * (scatter(billow, 3) - 0.3)
  size = 0.34 + 0.26 * scatter(billow, 4) + 0.9 * look.burst
  opacity = look.opacity * (0.72 - 0.28 * turn.sin()) * (1.0 - look.burst).powi(3)

  for (spread, density) in [(2.8, 0.05), (1.7, 0.14), (1.0, 0.8)] {
    pen.global_alpha = opacity * density
    disc(pen, x, y, size * spread)
  }
}

// A flying ring sheds smoke from its edges, which leaves a trace of how it widened and narrowed.
pub fn draw_wisps(pen: Pen, replay: Replay, tick: Int) {
  for shed_at in max(tick - wisp_ticks, 6)..tick {
    for index, ring in replay.rings_at(shed_at) {
      if ring.stage != :flying or shed_at % 2 == 1 { continue }
      pen.fill_style = "rgb({ring_colors[index]})"
      draw_wisp(pen, ring, shed_at, F64(tick - shed_at) / F64(wisp_ticks))
    }
  }

  pen.global_alpha = 1
}

fn draw_wisp(pen: Pen, ring: Ring, seed: Int, faded: F64) {
  pen.global_alpha = 0.2 * (1.0 - faded).powi(2) * min(F64(ring.vortex.spin) / 200.0, 1.0)
  for side, edge in [ring.hoop.lower_edge(), ring.hoop.upper_edge()] {
    drift = faded * 2.4 * (scatter(seed, side) - 0.4)
    disc(pen, edge.x, edge.y + drift, 0.3 + 1.1 * faded)
  }
}

// Fireworks go up from each ring as it scores.
pub fn draw_sparks(pen: Pen, replay: Replay, tick: Int) {
  for index, ring in replay.rings_at(tick) {
    if ring.stage is not :scored(_) { continue }
    seconds = replay.seconds_since(:ending, index, tick) else continue
    glow(
      pen,
      ring.hoop.x,
      ring.hoop.y,
      15.0,
      ring_colors[index],
      0.2 + 0.6 * (-3.0 * seconds).exp(),
    )
    for rocket in 0..3 {
      (x, y) = (ring.hoop.x + 9.0 * F64(rocket - 1), ring.hoop.y + 15.0 + 7.0 * F64(rocket % 2))
      draw_firework(
        pen,
        x,
        y,
        ring_colors[(index + rocket) % 3],
        (seconds - 0.3 * F64(rocket)) / 1.6,
      )
    }
  }
}

fn draw_firework(pen: Pen, x: F64, y: F64, rgb: Str, progress: F64) {
  if not (0.0 < progress < 1.0) { return }
  glow(pen, x, y, 10.0, rgb, 0.6 * (1.0 - progress).powi(3))
  pen.stroke_style = "rgb({rgb} / {1.0 - progress * progress})"
  pen.line_width = 0.25
  sagged = y - 3.0 * progress * progress
  for spark in 0..36 {
    turn = tau * F64(spark) / 36.0
    head = (3.5 + 5.0 * scatter(spark, 5)) * (1.0 - (1.0 - progress).powi(4))
    tail = head * (0.6 + 0.4 * progress)
    line(
      pen,
      x + tail * turn.cos(),
      sagged + tail * turn.sin(),
      x + head * turn.cos(),
      sagged + head * turn.sin(),
    )
  }
}
