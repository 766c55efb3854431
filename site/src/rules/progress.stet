// What is remembered between visits.
import json { Json }
import ./levels { Level, opening_for }
import ./verdict { Stars }
import ./volley { Volley }

// `volley` is the last one that landed, and `tries` counts all that have.
pub data Record { stars: Stars, tries: u32, volley: Volley }
Record is Json

// The keys are the levels' names.
pub type Progress { records: Map<Text, Record> }
pub Progress is Json

pub fn Progress.new() -> Progress { Progress { records: Map() } }

pub fn Progress.record_of(self, level: Level) -> Record {
  @records.get(level.name) else Record { stars: 0, tries: 0, volley: opening_for(level) }
}

pub fn Progress.add_try(edit self, level: Level, volley: Volley, stars: Stars) {
  // A level keeps its best result. Stars are never lost, and never add up over several tries.
  claim @record_of(level).stars == max(stars, (old self).record_of(level).stars)
  claim every other: Level {
    other == level or @record_of(other).stars == (old self).record_of(other).stars
  }

  before = @record_of(level)
  tries = before.tries.checked_add(1) else before.tries
  @records[level.name] = Record { stars: max(stars, before.stars), tries, volley }
}

// The dragon foresees more of a flight with each try at a level, and at last sees the landings.
pub const tries_for_full_foresight = 3

pub table foreseen_ticks(tries: u32) -> Int {
  0    => 160
  1    => 260
  2    => 380
  else => Int.max_value()
}
