// The state of play, and everything that changes it.
import ./rules/levels { Level, course_of }

pub var level = Level.first_hiccup
pub live course = course_of(@level)

pub fn open_level(chosen: Level) { @level = chosen }
