// Letting a volley go, and playing its flight back. The flight is worked out in full first, so the
// frame rate can't change a result.
import ./bench
import ./dials
import ./game
import ./rules/attempt { Attempt }
import ./rules/replay { Replay }
import ./rules/verdict { Stars, winning_stars }
import ./rules/vortex { tick_seconds }
import ./saves
import ./sounds

const slow_motion_rate = 0.3

// The latest volley to be let go. It has its own copy of the settings, so the dials can be moved
// while it flies.
var attempt: Attempt? = none

// Another tab can change or delete the open course at any moment.
pub live shot: Replay? = if @attempt is some(latest) and game.on_show.is_scene_of(latest) {
  latest.replay
} else {
  none
}

// The rings are drawn among the towers that they were flown at.
tested claim if @shot is some(shown) {
  shown.course == game.course
    and @attempt?.place == if bench.draft is some(draft) { :course(draft.id) } else { game.place }
}

// Otherwise the volley would fly on if a piece were dragged back through where it had been.
task abandon_a_volley_whose_layout_is_edited {
  run while bench.is_editing and @attempt is not none and @shot is none

  abandon()
}

// This counts the shot's ticks, and runs on after it ends so that the smoke can clear.
var playhead = 0.0
pub live tick = @playhead.to_int_clamped(0, 1_000_000_000)
pub live is_flying = @shot is some(shot) and @tick < shot.last_tick()
pub var is_slow = false

// The stars of a volley that has just won, until the player changes it. The editor has no wins.
pub live victory: Stars? = match @shot {
  _ if bench.is_editing => none
  some(shot) if not @is_flying and shot.stars() >= winning_stars and shot.volley == dials.volley =>
    shot.stars()
  else => none
}

pub fn toggle_slow_motion() { @is_slow = not @is_slow }

pub fn launch() {
  if @is_flying { return }
  @attempt = game.on_show.attempt(dials.volley)
  @playhead = 0.0
  sounds.wake()
}

// A volley that's still in the air never lands.
pub fn abandon() { @attempt = none }

pub fn advance(seconds: F64) {
  if @shot is none { return }
  rate = if @is_slow and @is_flying { slow_motion_rate } else { 1.0 }
  position = @playhead + seconds * rate / tick_seconds
  sound_events_until(position)
  play_to(position)
}

fn sound_events_until(position: F64) {
  if @shot is some(shot) {
    for event in shot.events {
      if @playhead <= F64(event.tick) < position { sounds.play(event, shot) }
    }
  }
}

pub fn skip_to_end() {
  if @is_flying and @shot is some(shot) { play_to(F64(shot.last_tick())) }
}

// A volley counts at the moment that it lands, so one that's abandoned in the air is forgotten.
fn play_to(position: F64) {
  was_flying = @is_flying
  @playhead = position
  if was_flying and not @is_flying and @attempt is some(landed) {
    if bench.is_editing { bench.add_landing(landed.landing()) } else { saves.save_try(landed) }
  }
}
