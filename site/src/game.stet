// The state of play, and everything that changes it.
import page
import widgets/toasts
import ./bench
import ./rules/attempt { Attempt, Place }
import ./rules/dare { Dare }
import ./rules/draft { Draft }
import ./rules/fit { fits_of }
import ./rules/layout { Layout }
import ./rules/levels { Level, layout_of }
import ./rules/replay { Replay }
import ./rules/venue { Venue, venue_at }
import ./rules/verdict { Stars, winning_stars }
import ./rules/volley { Direction, PuffSize, Strength, Volley }
import ./rules/vortex { tick_seconds }
import ./rules/workshop { max_courses, opening }
import ./saves
import ./sounds

const slow_motion_rate = 0.3

// The saved place is read only as the page opens, so that two tabs can be on different levels.
var chosen = saves.last_place()

pub live venue = venue_at(@chosen, saves.progress, saves.workshop)
pub live place = @venue.place
pub live level: Level? = if @place is :level(level) { level } else { none }

// A course that's being edited is shown in place of the open one, which stays as it was left.
pub live on_show: Venue = bench.draft?.venue() else @venue

// The course and its fits are slow to work out, so they follow the layout alone.
live layout = @on_show.layout
pub live course = @layout.course()
pub live fits = fits_of(@course)

// What the controls are set to.
pub var volley = @venue.record.volley
pub live forecast = Replay(@course, @volley)
pub live tries = @venue.record.tries
pub live best: Volley? = @on_show.best
pub live hint: Volley? = @on_show.hint

// How the controls were left on each level or course that has been open since the page loaded.
var drafts = Map<Place, Volley>()

// The latest volley to be let go. It has its own copy of the settings, so the controls can be moved
// while it flies.
var attempt: Attempt? = none

// Another tab can change or delete the open course at any moment.
pub live shot: Replay? = if @attempt is some(latest) and @on_show.is_scene_of(latest) {
  latest.replay
} else {
  none
}

// The rings are drawn among the towers that they were flown at.
tested claim if @shot is some(shown) {
  shown.course == @course
    and @attempt?.place == if bench.draft is some(draft) { :course(draft.id) } else { @place }
}

// Otherwise the volley would fly on if a piece were dragged back through where it had been.
task abandon_a_volley_whose_layout_is_edited {
  run while bench.is_editing and @attempt is not none and @shot is none

  @attempt = none
}

// This counts the shot's ticks, and runs on after it ends so that the smoke can clear.
var playhead = 0.0
pub live tick = @playhead.to_int_clamped(0, 1_000_000_000)
pub live is_flying = @shot is some(shot) and @tick < shot.last_tick()
pub var is_slow = false

// The stars of a volley that has just won, until the player changes it. The editor has no wins.
pub live victory: Stars? = match @shot {
  _ if bench.is_editing => none
  some(shot) if not @is_flying and shot.stars() >= winning_stars and shot.volley == @volley =>
    shot.stars()
  else => none
}

pub fn open(next: Place) {
  if next != @chosen { move_to(next) }
  saves.save_place(@place)
}

fn move_to(next: Place) {
  @drafts[@chosen] = @volley
  @chosen = next
  @volley = dials_at(next)
  @attempt = none
}

fn dials_at(at: Place) -> Volley {
  @drafts.get(at) else venue_at(at, saves.progress, saves.workshop).record.volley
}

task leave_a_deleted_course {
  run while @chosen != @place and not bench.is_editing

  move_to(@place)
}

// These two return false if there's no room for another course.
pub fn new_course() -> Bool { begin_course("My course", layout_of(:first_hiccup)) }
pub fn copy_course() -> Bool { begin_course(@venue.name, @venue.layout) }

fn begin_course(name: Str, start: Layout) -> Bool {
  if saves.workshop.is_full() {
    say_full()
    return false
  }

  begin_editing(Draft(page.uuid(), name, start))
  @volley = opening
  true
}

fn say_full() {
  toasts.show("The workshop is full, with {max_courses} courses. Delete one first.", kind: :error)
}

pub fn edit_course(id: Text) {
  design = saves.workshop.find(id) else return
  begin_editing(Draft(id, design.name, design.layout))
  @volley = dials_at(:course(id))
}

fn begin_editing(draft: Draft) {
  @drafts[@chosen] = @volley
  @attempt = none
  bench.open(draft)
}

pub fn cancel_editing() {
  if not bench.is_editing { return }
  bench.close()
  @attempt = none
  @volley = dials_at(@chosen)
}

pub fn finish_editing() {
  draft = copy bench.draft else return
  name = draft.name() else return
  saves.save_course(draft, name, bench.landings) catch _ { return say_full() }
  dials = @volley
  cancel_editing()
  open(:course(draft.id))
  @volley = dials
}

pub fn receive(dare: Dare) {
  id = saves.save_dare(dare)
  cancel_editing()
  open(:course(id))
}

pub fn set_direction(direction: Direction) { @volley.direction = direction }
pub fn set_size(puff: Int, size: PuffSize) { @volley.puffs[puff].size = size }
pub fn set_strength(puff: Int, strength: Strength) { @volley.puffs[puff].strength = strength }
pub fn add_puff() { @volley.add_puff() }
pub fn remove_puff(puff: Int) { @volley.remove_puff(puff) }

pub fn take_hint() {
  if @hint is some(hint) { @volley = hint }
}

pub fn take_best() {
  if @best is some(best) { @volley = best }
}

pub fn toggle_slow_motion() { @is_slow = not @is_slow }

pub fn launch() {
  if @is_flying { return }
  @attempt = @on_show.attempt(@volley)
  @playhead = 0.0
  sounds.wake()
}

pub fn advance(seconds: F64) {
  if @shot is none { return }
  rate = if @is_slow and @is_flying { slow_motion_rate } else { 1.0 }
  position = @playhead + seconds * rate / tick_seconds
  sound_events_until(position)
  play_to(position)
}

fn sound_events_until(position: F64) {
  if @shot is some(shot) {
    for event in shot.events {
      if @playhead <= F64(event.tick) < position { sounds.play(event, shot) }
    }
  }
}

pub fn skip_to_end() {
  if @is_flying and @shot is some(shot) { play_to(F64(shot.last_tick())) }
}

// A volley counts at the moment that it lands, so one that's abandoned in the air is forgotten.
fn play_to(position: F64) {
  was_flying = @is_flying
  @playhead = position
  if was_flying and not @is_flying and @attempt is some(landed) {
    if bench.is_editing { bench.add_landing(landed.landing()) } else { saves.save_try(landed) }
  }
}
