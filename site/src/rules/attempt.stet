// One volley at one level. Keeping the two together stops a level from getting another's stars.
import ./levels { Level, course_of }
import ./replay { Replay }
import ./volley { Volley }

pub type Attempt { pub readonly level: Level, pub readonly replay: Replay }
  claim identical(@replay.course, course_of(@level))
  // The same volley flies the same way again.
  claim if Replay(course_of(@level), @replay.volley) returns again { identical(again, @replay) }

pub fn Attempt.new(level: Level, volley: Volley) -> Attempt {
  claim result.level == level and identical(result.replay.volley, volley)

  Attempt { level, replay: Replay(course_of(level), volley) }
}
