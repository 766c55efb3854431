// The state of play, and everything that changes it.
import storage
import ./rules/attempt { Attempt }
import ./rules/fit { fits_of }
import ./rules/levels { Level, course_of, hint_for }
import ./rules/progress { Progress }
import ./rules/replay { Replay }
import ./rules/verdict { Stars, winning_stars }
import ./rules/volley { Direction, PuffSize, Strength, Volley }
import ./rules/vortex { tick_seconds }
import ./sounds

const slow_motion_rate = 0.3

live saved_progress =
  storage.slot("smoke-rings.progress", Progress(), from_text: Progress.from_saved)

pub live progress = @saved_progress.value

// This is read only as the page opens, so that two tabs can be on different levels.
live last_level = storage.slot("smoke-rings.level", "")

pub var level = Level.from_name(@last_level.value) else Level.first_hiccup
pub live course = course_of(@level)
pub live fits = fits_of(@course)

// What the controls are set to.
pub var volley = @progress.record_of(@level).volley
pub live forecast = Replay(@course, @volley)
pub live tries = @progress.record_of(@level).tries
pub live best = @progress.best_of(@level)

// How the controls were left on each level that has been open since the page loaded.
var drafts = Map<Level, Volley>()

// The latest volley to be let go. It has its own copy of the settings, so the controls can be moved
// while it flies.
var attempt: Attempt? = none
pub live shot: Replay? = @attempt?.replay

// The rings are drawn among the towers that they were flown at.
tested claim if @attempt is some(latest) { latest.place == :level(@level) }

// This counts the shot's ticks, and runs on after it ends so that the smoke can clear.
var playhead = 0.0
pub live tick = @playhead.to_int_clamped(0, 1_000_000_000)
pub live is_flying = @shot is some(shot) and @tick < shot.last_tick()
pub var is_slow = false

// The stars of a volley that has just won the level, until the player changes it.
pub live victory: Stars? = match @shot {
  some(shot) if not @is_flying and shot.stars() >= winning_stars and shot.volley == @volley =>
    shot.stars()
  else => none
}

pub fn open_level(chosen: Level) {
  if chosen == @level { return }
  @drafts[@level] = @volley
  @level = chosen
  @volley = @drafts.get(chosen) else @progress.record_of(chosen).volley
  @attempt = none
  save_level()
}

fn save_level() { @last_level.set(@level.name) }

pub fn set_direction(direction: Direction) { @volley.direction = direction }
pub fn set_size(puff: Int, size: PuffSize) { @volley.puffs[puff].size = size }
pub fn set_strength(puff: Int, strength: Strength) { @volley.puffs[puff].strength = strength }
pub fn add_puff() { @volley.add_puff() }
pub fn remove_puff(puff: Int) { @volley.remove_puff(puff) }
pub fn take_hint() { @volley = hint_for(@level) }

pub fn take_best() {
  if @best is some(best) { @volley = best }
}

pub fn toggle_slow_motion() { @is_slow = not @is_slow }

pub fn launch() {
  if @is_flying { return }
  @attempt = Attempt(@level, @volley)
  @playhead = 0.0
  sounds.wake()
}

pub fn advance(seconds: F64) {
  if @shot is none { return }
  rate = if @is_slow and @is_flying { slow_motion_rate } else { 1.0 }
  position = @playhead + seconds * rate / tick_seconds
  sound_events_until(position)
  play_to(position)
}

fn sound_events_until(position: F64) {
  if @shot is some(shot) {
    for event in shot.events {
      if @playhead <= F64(event.tick) < position { sounds.play(event, shot) }
    }
  }
}

pub fn skip_to_end() {
  if @is_flying and @shot is some(shot) { play_to(F64(shot.last_tick())) }
}

// A volley counts at the moment that it lands, so one that's abandoned in the air is forgotten.
fn play_to(position: F64) {
  was_flying = @is_flying
  @playhead = position
  if was_flying and not @is_flying and @attempt is some(landed) { save_try(landed) }
}

fn save_try(landed: Attempt) {
  if landed.place is :level(level) { @saved_progress.change(it => it.add_try(level, landed)) }
}
