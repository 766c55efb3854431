// One volley at one level or course. Keeping the two together stops one from getting another's
// stars.
import ./layout { Layout }
import ./levels { Level, course_of, layout_of }
import ./replay { Replay }
import ./verdict { Stars }
import ./volley { Volley }

// One of the ten levels, or a course from the workshop.
pub type Place = level(Level) | course(id: Text)

// A course can be edited, so `layout` is the one that it had when the volley was let go.
pub type Attempt {
  pub readonly place: Place,
  pub readonly layout: Layout,
  pub readonly replay: Replay,
}
  claim identical(@replay.course, @layout.course())
  claim if @place is :level(level) { identical(@layout, layout_of(level)) }
  // The same volley flies the same way again.
  claim if Replay(@layout.course(), @replay.volley) returns again { identical(again, @replay) }

pub fn Attempt.new(level: Level, volley: Volley) -> Attempt {
  claim result.place == :level(level) and identical(result.replay.volley, volley)
  claim identical(result.replay.course, course_of(level))

  Attempt {
    place: :level(level),
    layout: layout_of(level),
    replay: Replay(course_of(level), volley),
  }
}

pub fn Attempt.on_course(id: Str, layout: Layout, volley: Volley) -> Attempt {
  claim result.place == :course(id) and result.layout == layout
  claim identical(result.replay.volley, volley)

  Attempt { place: :course(id), layout, replay: Replay(layout.course(), volley) }
}

// All that a record needs of an attempt. The editor keeps one for every volley, and a replay is too
// large for that.
pub type Landing {
  pub readonly layout: Layout,
  pub readonly volley: Volley,
  pub readonly stars: Stars,
}
  claim if Replay(@layout.course(), @volley) returns again { again.stars() == @stars }

pub fn Attempt.landing(self) -> Landing {
  claim result.layout == @layout and result.volley == @replay.volley
  claim result.stars == @replay.stars()

  Landing { layout: @layout, volley: @replay.volley, stars: @replay.stars() }
}
