// What is remembered between visits.
import json { Json }
import ./attempt { Attempt, Landing }
import ./course { Course }
import ./levels { Level, course_of, opening_for }
import ./replay { Replay }
import ./verdict { Stars, winning_stars }
import ./volley { Volley }

// `volley` is the last one that landed, and `tries` counts all that have. `best` is the latest to
// land with these stars, if there are any. Older saves don't have it.
pub data Record { stars: Stars, tries: u32, volley: Volley, best: Volley? = none }
Record is Json

pub fn Record.unplayed(take volley: Volley) -> Record {
  claim result.stars == 0 and result.tries == 0 and result.best is none and result.volley == volley

  Record { stars: 0, tries: 0, volley }
}

// A save can be damaged and still be readable, so the volley is flown again before it's offered.
pub fn Record.best_on(self, course: Course) -> Volley? {
  best = try @best
  if @stars > 0 and Replay(course, best).stars() == @stars { best } else { none }
}

pub fn Record.after(take self, landed: Landing) -> Record {
  claim result.stars == max(landed.stars, @stars) and result.volley == landed.volley
  claim result.tries == min(@tries + 1, u32.max_value())
  claim result.best == if landed.stars >= max(@stars, 1) { some(landed.volley) } else { @best }

  stars = landed.stars
  Record {
    stars: max(stars, @stars),
    tries: @tries.checked_add(1) else @tries,
    volley: landed.volley,
    best: if stars > 0 and stars >= @stars { landed.volley } else { @best },
  }
}

pub fn Record.after_all(self, landings: [Landing]) -> Record {
  // Each volley is one try, and the last to land is the last volley.
  claim result.tries == min(@tries + landings.size, u32.max_value())
  claim result.volley == (landings.last()?.volley else @volley)

  // The stars are the most that were earned, and the best volley is the latest to earn them.
  claim result.stars >= @stars and every landed in landings { result.stars >= landed.stars }
  claim match landings.last_where(it => it.stars >= max(result.stars, 1)) {
    some(best) => result.stars == best.stars and result.best == some(best.volley)
    none => result.stars == @stars and result.best == @best
  }

  var record = self
  for landed in landings { record = record.after(landed) }
  record
}

// The keys are the levels' names.
pub type Progress { records: Map<Text, Record> }
pub Progress is Json

pub fn Progress.new() -> Progress {
  claim every level: Level { result.record_of(level).stars == 0 }

  Progress { records: Map() }
}

// Damage to one record can leave a save that isn't JSON at all. So a record that's missing from the
// whole is looked for by its name, and read alone. A level with no readable record starts afresh.
pub fn Progress.from_saved(text: Str) -> Progress? {
  var records = json.try_decode<Progress>(text)?.records else Map<Text, Record>()
  for level in Level.all {
    if records.has(level.name) { continue }
    found = text.split_text("\"{level.name}\"").list()[1..].filter_map(leading_record)

    // There are two only if damage has given this name to another level's record.
    if found.max_by(record => record.stars) is some(record) { records[level.name] = record }
  }

  Progress { records }
}

// Reads the record that follows a level's name, up to its closing brace.
fn leading_record(after_name: Str) -> Record? {
  text = try after_name.trim().strip_prefix(":")
  var depth = 0
  for at, byte in text.bytes {
    if byte == '{' { depth += 1 }
    if byte == '}' {
      depth -= 1
      if depth <= 0 { return json.try_decode<Record>(text[..at + 1]) }
    }
  }

  none
}

pub fn Progress.record_of(self, level: Level) -> Record {
  @records.get(level.name) else Record.unplayed(opening_for(level))
}

pub fn Progress.best_of(self, level: Level) -> Volley? {
  spec kept = @record_of(level)
  claim result is none or (kept.stars >= 1 and result == kept.best)
  claim if result is some(best) {
    if Replay(course_of(level), best) returns again { again.stars() == kept.stars }
  }

  @record_of(level).best_on(course_of(level))
}

pub fn Progress.is_cured(self) -> Bool {
  claim result == every level: Level { @record_of(level).stars >= 2 }

  Level.all.all(level => @record_of(level).stars >= winning_stars)
}

// This is the only way for a level to gain a star, and it takes them from the replay that was
// played.
pub fn Progress.add_try(edit self, level: Level, attempt: Attempt) {
  proved require attempt.place == :level(level)
  spec was = (old self).record_of(level)

  // A level keeps its best result. Stars are never lost, and never add up over several tries.
  claim @record_of(level).stars == max(attempt.replay.stars(), was.stars)
  claim @record_of(level).volley == attempt.replay.volley
  claim @record_of(level).tries == min(was.tries + 1, u32.max_value())
  claim every other: Level {
    other == level or @record_of(other) == (old self).record_of(other)
  }

  // A volley that matches or beats the level's stars becomes its best, and no other does.
  spec is_best = attempt.replay.stars() >= max(was.stars, 1)
  claim @record_of(level).best == if is_best { some(attempt.replay.volley) } else { was.best }
  claim if @best_of(level) returns offered {
    if is_best { offered == some(attempt.replay.volley) }
  }

  @records[level.name] = @record_of(level).after(attempt.landing())
}

// The dragon foresees more of a flight with each try at a level, and at last sees the landings.
pub const tries_for_full_foresight = 3

pub table foreseen_ticks(tries: u32) -> Int {
  0    => 160
  1    => 260
  2    => 380
  else => Int.max_value()
}
