// A level or a course, as it's played.
import ./attempt { Attempt, Place }
import ./layout { Layout }
import ./levels { Level, hint_for, layout_of }
import ./progress { Progress, Record }
import ./volley { Volley }
import ./workshop { Workshop }

pub data Venue {
  place: Place,
  name: Text,
  layout: Layout,
  record: Record,
  best: Volley?,
  hint: Volley?,
}

// The first level stands in for a course that's gone.
pub fn venue_at(place: Place, progress: Progress, workshop: Workshop) -> Venue {
  // A course shows its own layout and record, and never a level's or another course's.
  claim if place is :course(id) and workshop.find(id) is some(design) {
    result.place == place
      and result.layout == design.layout
      and if design.record() returns record {
        result.record == record and result.best == record.best
      }
  }

  claim if result.place is :level(level) {
    result.layout == layout_of(level) and result.record == progress.record_of(level)
  }

  match place {
    :level(level) => level_venue(level, progress)
    :course(id) => {
      design = workshop.find(id) else return level_venue(:first_hiccup, progress)
      record = design.record()
      Venue {
        place,
        name: design.name,
        layout: design.layout,
        record,
        best: record.best,
        hint: design.hint,
      }
    }
  }
}

fn level_venue(level: Level, progress: Progress) -> Venue {
  Venue {
    place: :level(level),
    name: level.title,
    layout: layout_of(level),
    record: progress.record_of(level),
    best: progress.best_of(level),
    hint: hint_for(level),
  }
}

pub fn Venue.attempt(self, volley: Volley) -> Attempt {
  match @place {
    :level(level) => Attempt(level, volley)
    :course(id) => Attempt.on_course(id, @layout, volley)
  }
}

pub fn Venue.is_scene_of(self, attempt: Attempt) -> Bool {
  attempt.place == @place and attempt.layout.is_same_as(@layout)
}
