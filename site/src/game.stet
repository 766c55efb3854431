// The state of play, and everything that changes it.
import ./rules/levels { Level, course_of, opening_for }
import ./rules/volley { Direction, PuffSize, Strength }

pub var level = Level.first_hiccup
pub live course = course_of(@level)

// What the controls are set to.
pub var volley = opening_for(:first_hiccup)

pub fn open_level(chosen: Level) {
  if chosen == @level { return }
  @level = chosen
  @volley = opening_for(chosen)
}

pub fn set_direction(direction: Direction) { @volley.direction = direction }
pub fn set_size(puff: Int, size: PuffSize) { @volley.puffs[puff].size = size }
pub fn set_strength(puff: Int, strength: Strength) { @volley.puffs[puff].strength = strength }
pub fn add_puff() { @volley.add_puff() }
pub fn remove_puff(puff: Int) { @volley.remove_puff(puff) }
