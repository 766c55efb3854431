// The canvas, and the loop that paints it.
import browser
import ./art/brush { Pen, look_through }
import ./art/camera { Camera }
import ./art/guides { fit_text }
import ./art/scene { Scene, draw_scene }
import ./bench
import ./game
import ./rules/course { Course }
import ./rules/fit { Fit }
import ./rules/progress { foreseen_ticks }
import ./rules/ring { mouth }
import ./rules/volley { direction_toward }

// A denser canvas than this costs a phone its frame rate, and soft smoke gains nothing from it.
const max_pixel_ratio = 2.0

// This is the camera of the last frame that was painted.
var camera = Camera(1.0, 1.0)

// Where a small canvas is closing in, and how far it has got.
var focus_x = 0.0
var closeness = 0.0

pub view Sky() {
  var is_aiming = false

  <canvas
    role="img"
    aria-label={describe(game.course, game.fits)}
    on.pointerdown={
      @is_aiming = event.button == 0
      if @is_aiming { aim_at(event) }
    }
    on.pointermove={if @is_aiming { aim_at(event) }}
    on.pointerup={@is_aiming = false}
    on.pointercancel={@is_aiming = false}
    on.mount={await animate(element)}
  ></canvas>
}

fn describe(course: Course, fits: [Fit]) -> Text {
  towers = List.filled_by(fits.size, i => {
    verb = if fits[i].runs.is_empty() { "has " } else { "" }
    "a spire at {course.towers[i].x.without_exponent()} m that {verb}{fit_text(fits[i])}"
  })

  "A dragon faces {towers.join(", and ")}"
}

fn aim_at(event: PointerEvent) {
  target = @camera.point_at(event.x, event.y)
  game.set_direction(direction_toward(target.x - mouth.x, target.y - mouth.y))
}

fn animate(canvas: HTMLCanvasElement) {
  pen = canvas.get_context("2d") else return
  var last_frame = await Window.next_frame()
  loop {
    now = await Window.next_frame()

    // A hidden tab gets no frames, so a long gap counts as a short one.
    elapsed = min(now - last_frame, 250.0) / 1000.0
    last_frame = now
    game.advance(elapsed)
    follow_rings(elapsed)
    paint(canvas, pen, now / 1000.0)
  }
}

fn follow_rings(elapsed: F64) {
  easing = 1.0 - (-3.0 * elapsed).exp()
  if game.is_flying and game.shot is some(shot) {
    airborne = shot.rings_at(game.tick).filter(ring => not ring.has_ended())
    leader_x = airborne.map(ring => ring.hoop.x).max() else @focus_x
    @focus_x += (leader_x - @focus_x) * easing
    @closeness += (1.0 - @closeness) * easing
  } else {
    @closeness -= @closeness * easing
    if @closeness < 0.002 { @focus_x = mouth.x }
  }
}

fn paint(canvas: HTMLCanvasElement, pen: Pen, seconds: F64) {
  if canvas.client_width == 0 or canvas.client_height == 0 { return }
  overview = Camera(F64(canvas.client_width), F64(canvas.client_height))
  is_upright = window.inner_height >= window.inner_width
  @camera = overview.closed_in(@focus_x, @closeness, is_upright: is_upright)
  pixel_ratio = min(window.device_pixel_ratio, max_pixel_ratio)
  resize(canvas, @camera.width * pixel_ratio, @camera.height * pixel_ratio)
  look_through(pen, @camera, pixel_ratio)
  scene = Scene {
    course: game.course,
    fits: game.fits,
    is_terse: game.level is not none and not bench.is_editing,
    forecast: game.forecast,
    foreseen_ticks: if bench.is_editing { Int.max_value() } else { foreseen_ticks(game.tries) },
    is_aiming: not game.is_flying and game.victory is none,
    shot: game.shot,
    tick: game.tick,
    seconds,
  }

  draw_scene(pen, @camera, scene)
}

fn resize(canvas: HTMLCanvasElement, width: F64, height: F64) {
  (columns, rows) = (width.to_int_clamped(1, 16384), height.to_int_clamped(1, 16384))
  if canvas.width != columns { canvas.width = columns }
  if canvas.height != rows { canvas.height = rows }
}
