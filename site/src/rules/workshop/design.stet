// One course of the workshop.
part of workshop

// A course, with how it has gone for the player. Only one that came by link has a hint.
pub type Design {
  pub readonly id: Text,
  pub readonly name: Name,
  pub readonly layout: Layout,
  pub readonly hint: Volley? = none,
  kept: Record,
}

pub Design is Json

// What any course's dials start at.
pub const opening = opening_for(:first_hiccup)

// A save can be damaged and still be readable, so the best volley has to earn its stars again.
pub fn Design.record(self) -> Record {
  claim result == @kept
    or result == Record.unplayed(@kept.volley)
    or if @rescored_from_older_save() returns rescored { rescored == some(result) }
  claim (result.stars >= 1) == (result.best is not none)
  claim if result.best is some(best) {
    if Replay(@layout.course(), best) returns again { again.stars() == result.stars }
  }

  is_sound = if @kept.best is none {
    @kept.stars == 0
  } else {
    @kept.best_on(@layout.course()) is not none
  }

  if is_sound {
    @kept
  } else {
    @rescored_from_older_save() else Record.unplayed(@kept.volley)
  }
}

// This is the only way for a course to gain a star. Just the volleys that were flown at its layout
// count.
fn Design.add_tries(edit self, landings: [Landing]) {
  claim @id == old @id and @has_counted(landings, old self)

  counted = landings.filter(it => @layout.is_same_as(it.layout))
  if not counted.is_empty() { @kept = @record().after_all(counted) }

  // The new record is the old one with those tries, and it passes the check on its best volley.
  prove counted.is_empty()
    or if (old self).record() returns before { @kept == before.after_all(counted) }
  prove counted.is_empty() or if @record() returns shown { shown == @kept }
}

// It's `was`, with just the volleys that were flown at its layout added to its record. It shows
// that record, so no star is lost to the check on its best volley.
spec fn Design.has_counted(self, landings: [Landing], was: Design) -> Bool {
  counted = landings.filter(it => was.layout.is_same_as(it.layout))
  if counted.is_empty() { return self == was }
  if was.record() returns before {
    self == Design { ..was, kept: before.after_all(counted) }
      and if @record() returns shown { shown == @kept }
  }
}

// What the course's link holds.
pub fn Design.dare(self) -> Dare? {
  claim if @record() returns record { (result is not none) == (record.stars >= 2) }
  claim if result is some(dare) {
    (is_blank(@name) or dare.contents.name == @name)
      and dare.contents.layout == @layout
      and @kept.best == dare.contents.volley
  }

  name = @stand_in_for_older_name() else @name
  Dare.of(Contents { name, layout: @layout, volley: try @record().best })
}
