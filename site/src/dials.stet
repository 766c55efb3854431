// What the volley's dials are set to.
import ./game
import ./rules/attempt { Place }
import ./rules/replay { Replay }
import ./rules/venue { venue_at }
import ./rules/volley { Direction, PuffSize, Strength, Volley }
import ./rules/workshop { opening }
import ./saves

pub var volley = game.venue.record.volley
pub live forecast = Replay(game.course, @volley)

// How the dials were left on each level or course that has been open since the page loaded.
var left_at = Map<Place, Volley>()

pub fn remember_for(place: Place) { @left_at[place] = @volley }

// A place that hasn't been open has the dials of its last volley.
pub fn recall(place: Place) {
  @volley = @left_at.get(place) else venue_at(place, saves.progress, saves.workshop).record.volley
}

pub fn start_afresh() { @volley = opening }

pub fn set_direction(direction: Direction) { @volley.direction = direction }
pub fn set_size(puff: Int, size: PuffSize) { @volley.puffs[puff].size = size }
pub fn set_strength(puff: Int, strength: Strength) { @volley.puffs[puff].strength = strength }
pub fn add_puff() { @volley.add_puff() }
pub fn remove_puff(puff: Int) { @volley.remove_puff(puff) }

pub fn take_hint() {
  if game.on_show.hint is some(hint) { @volley = hint }
}

pub fn take_best() {
  if game.on_show.best is some(best) { @volley = best }
}
