// The state of play, and everything that changes it.
import storage
import ./rules/attempt { Attempt, Place }
import ./rules/fit { fits_of }
import ./rules/levels { Level }
import ./rules/progress { Progress }
import ./rules/replay { Replay }
import ./rules/venue { Venue, venue_at }
import ./rules/verdict { Stars, winning_stars }
import ./rules/volley { Direction, PuffSize, Strength, Volley }
import ./rules/vortex { tick_seconds }
import ./rules/workshop { Workshop }
import ./sounds

const slow_motion_rate = 0.3

live saved_progress =
  storage.slot("smoke-rings.progress", Progress(), from_text: Progress.from_saved)

pub live progress = @saved_progress.value

live saved_workshop = storage.slot(
  "smoke-rings.workshop",
  Workshop(),
  from_text: Workshop.from_saved,
  to_text: Workshop.to_saved,
)

pub live workshop = @saved_workshop.value

// This is read only as the page opens, so that two tabs can be on different levels. It's a level's
// name or a course's id.
live last_level = storage.slot("smoke-rings.level", "")

var chosen: Place = if Level.from_name(@last_level.value) is some(level) {
  :level(level)
} else {
  :course(@last_level.value)
}

pub live venue = venue_at(@chosen, @progress, @workshop)
pub live place = @venue.place
pub live level: Level? = if @place is :level(level) { level } else { none }
pub live course = @venue.layout.course()
pub live fits = fits_of(@course)

// What the controls are set to.
pub var volley = @venue.record.volley
pub live forecast = Replay(@course, @volley)
pub live tries = @venue.record.tries
pub live best = @venue.best
pub live hint = @venue.hint

// How the controls were left on each level or course that has been open since the page loaded.
var drafts = Map<Place, Volley>()

// The latest volley to be let go. It has its own copy of the settings, so the controls can be moved
// while it flies.
var attempt: Attempt? = none

// Another tab can change or delete the open course at any moment.
pub live shot: Replay? = if @attempt is some(latest) and @venue.is_scene_of(latest) {
  latest.replay
} else {
  none
}

// The rings are drawn among the towers that they were flown at.
tested claim if @shot is some(shown) { shown.course == @course and @attempt?.place == @place }

// This counts the shot's ticks, and runs on after it ends so that the smoke can clear.
var playhead = 0.0
pub live tick = @playhead.to_int_clamped(0, 1_000_000_000)
pub live is_flying = @shot is some(shot) and @tick < shot.last_tick()
pub var is_slow = false

// The stars of a volley that has just won, until the player changes it.
pub live victory: Stars? = match @shot {
  some(shot) if not @is_flying and shot.stars() >= winning_stars and shot.volley == @volley =>
    shot.stars()
  else => none
}

pub fn open(next: Place) {
  if next == @chosen { return }
  move_to(next)
  save_level()
}

fn move_to(next: Place) {
  @drafts[@chosen] = @volley
  @chosen = next
  @volley = @drafts.get(next) else @venue.record.volley
  @attempt = none
}

task leave_a_deleted_course {
  run while @chosen != @place

  move_to(@place)
}

fn save_level() {
  @last_level.set(match @place {
    :level(level) => level.name
    :course(id) => id
  })
}

pub fn delete_course(id: Text) { @saved_workshop.change(it => it.remove(id)) }

pub fn set_direction(direction: Direction) { @volley.direction = direction }
pub fn set_size(puff: Int, size: PuffSize) { @volley.puffs[puff].size = size }
pub fn set_strength(puff: Int, strength: Strength) { @volley.puffs[puff].strength = strength }
pub fn add_puff() { @volley.add_puff() }
pub fn remove_puff(puff: Int) { @volley.remove_puff(puff) }

pub fn take_hint() {
  if @hint is some(hint) { @volley = hint }
}

pub fn take_best() {
  if @best is some(best) { @volley = best }
}

pub fn toggle_slow_motion() { @is_slow = not @is_slow }

pub fn launch() {
  if @is_flying { return }
  @attempt = @venue.attempt(@volley)
  @playhead = 0.0
  sounds.wake()
}

pub fn advance(seconds: F64) {
  if @shot is none { return }
  rate = if @is_slow and @is_flying { slow_motion_rate } else { 1.0 }
  position = @playhead + seconds * rate / tick_seconds
  sound_events_until(position)
  play_to(position)
}

fn sound_events_until(position: F64) {
  if @shot is some(shot) {
    for event in shot.events {
      if @playhead <= F64(event.tick) < position { sounds.play(event, shot) }
    }
  }
}

pub fn skip_to_end() {
  if @is_flying and @shot is some(shot) { play_to(F64(shot.last_tick())) }
}

// A volley counts at the moment that it lands, so one that's abandoned in the air is forgotten.
fn play_to(position: F64) {
  was_flying = @is_flying
  @playhead = position
  if was_flying and not @is_flying and @attempt is some(landed) { save_try(landed) }
}

fn save_try(landed: Attempt) {
  match landed.place {
    :level(level) => @saved_progress.change(it => it.add_try(level, landed))
    :course(id) => @saved_workshop.change(it => it.add_try(id, landed))
  }
}
