// The canvas, and the loop that paints it.
import browser
import extra/gestures
import ./art/brush { Pen, look_through }
import ./art/camera { Camera }
import ./art/captions { fit_text }
import ./art/scene { Scene, draw_scene }
import ./bench
import ./dials
import ./game
import ./playback
import ./rules/course { Course }
import ./rules/draft { Spot }
import ./rules/fit { Fit }
import ./rules/lengths
import ./rules/progress { foreseen_ticks }
import ./rules/ring { mouth }
import ./rules/shapes { Stone }
import ./rules/volley { direction_toward }

// A denser canvas than this costs a phone its frame rate, and soft smoke gains nothing from it.
const max_pixel_ratio = 2.0

// This is the camera of the last frame that was painted.
var camera = Camera(1.0, 1.0)

// Where a small canvas is closing in, and how far it has got.
var focus_x = 0.0
var closeness = 0.0

// How far a press may miss a piece by, in pixels.
const finger_reach = 12.0
const mouse_reach = 4.0

// The pointer that's dragging the chosen piece, and where both were when it took hold.
data Grip { pointer: Int, client_x: F64, client_y: F64, spot: Spot }

var grip: Grip? = none

// This tells a drag from a tap, so that choosing a piece doesn't nudge it.
var pointers = gestures.Pointers.new()

pub view Sky() {
  var is_aiming = false

  <canvas
    role="img"
    aria-label={describe(game.course, game.fits)}
    on.pointerdown={
      if @grip is some(held) and held.pointer != event.id { return }
      @is_aiming = event.button == 0 and not take_hold(event)
      if @is_aiming { aim_at(event) }
    }
    on.pointermove={if @is_aiming { aim_at(event) } else { drag(event) }}
    on.pointerup={
      @is_aiming = false
      let_go(event)
    }
    on.pointercancel={
      @is_aiming = false
      let_go(event)
    }
    on.mount={await animate(element)}
  ></canvas>
}

fn describe(course: Course, fits: [Fit]) -> Text {
  towers = List.filled_by(fits.size, i => {
    verb = if fits[i].runs.is_empty() { "has " } else { "" }
    "a spire at {lengths.exactly(course.towers[i].x)} that {verb}{fit_text(fits[i])}"
  })

  "A dragon faces {towers.join(", and ")}"
}

fn aim_at(event: PointerEvent) {
  target = @camera.point_at(event.x, event.y)
  dials.set_direction(direction_toward(target.x - mouth.x, target.y - mouth.y))
}

// Returns false if the press is on empty sky, as any is unless a course is being edited.
fn take_hold(event: PointerEvent) -> Bool {
  draft = copy bench.draft else return false
  reach = (if event.touch { finger_reach } else { mouse_reach }) / @camera.scale
  piece = draft.piece_at(@camera.point_at(event.x, event.y), reach) else return false
  bench.choose(piece)
  @pointers.press(event)
  @grip = Grip {
    pointer: event.id,
    client_x: event.client_x,
    client_y: event.client_y,
    spot: draft.spot_of(piece),
  }

  true
}

fn drag(event: PointerEvent) {
  held = @grip else return
  if event.id != held.pointer or @pointers.move(event) is none { return }
  (across, up) = (event.client_x - held.client_x, held.client_y - event.client_y)
  bench.move_to(held.spot.moved_by(across / @camera.scale, up / @camera.scale))
}

fn let_go(event: PointerEvent) {
  if @grip?.pointer != event.id { return }
  @pointers.cancel(event)
  @grip = none
}

fn animate(canvas: HTMLCanvasElement) {
  pen = canvas.get_context("2d") else return
  var last_frame = await Window.next_frame()
  loop {
    now = await Window.next_frame()

    // A hidden tab gets no frames, so a long gap counts as a short one.
    elapsed = min(now - last_frame, 250.0) / 1000.0
    last_frame = now
    playback.advance(elapsed)
    follow_rings(elapsed)
    paint(canvas, pen, now / 1000.0)
  }
}

fn follow_rings(elapsed: F64) {
  // A piece that's held would slide out from under the finger.
  if @grip is not none { return }
  easing = 1.0 - (-3.0 * elapsed).exp()
  if playback.is_flying and playback.shot is some(shot) {
    airborne = shot.rings_at(playback.tick).filter(ring => not ring.has_ended())
    leader_x = airborne.map(ring => ring.hoop.x).max() else @focus_x
    @focus_x += (leader_x - @focus_x) * easing
    @closeness += (1.0 - @closeness) * easing
  } else {
    @closeness -= @closeness * easing
    if @closeness < 0.002 { @focus_x = mouth.x }
  }
}

fn paint(canvas: HTMLCanvasElement, pen: Pen, seconds: F64) {
  if canvas.client_width == 0 or canvas.client_height == 0 { return }
  overview = Camera(F64(canvas.client_width), F64(canvas.client_height))
  is_upright = window.inner_height >= window.inner_width
  @camera = overview.closed_in(@focus_x, @closeness, is_upright: is_upright)
  pixel_ratio = min(window.device_pixel_ratio, max_pixel_ratio)
  resize(canvas, @camera.width * pixel_ratio, @camera.height * pixel_ratio)
  look_through(pen, @camera, pixel_ratio)
  chosen: List<Stone> = if bench.draft is some(draft) { draft.stones_of(draft.chosen) } else { [] }
  scene = Scene {
    course: game.course,
    fits: game.fits,
    chosen,
    forecast: dials.forecast,
    foreseen_ticks: if bench.is_editing { Int.max_value() } else { foreseen_ticks(game.tries) },
    is_aiming: not playback.is_flying and playback.victory is none,
    shot: playback.shot,
    tick: playback.tick,
    seconds,
  }

  draw_scene(pen, @camera, scene)
}

fn resize(canvas: HTMLCanvasElement, width: F64, height: F64) {
  (columns, rows) = (width.to_int_clamped(1, 16384), height.to_int_clamped(1, 16384))
  if canvas.width != columns { canvas.width = columns }
  if canvas.height != rows { canvas.height = rows }
}
