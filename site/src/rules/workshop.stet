// The player's own courses, and how they're saved.
import json { Json }
import ./attempt { Attempt, Landing }
import ./dare { Contents, Dare }
import ./layout { Layout }
import ./levels { opening_for, with_middling_finish }
import ./name { Name, is_blank }
import ./progress { Record }
import ./replay { Replay }
import ./volley { Volley }

// A course, with how it has gone for the player. Only one that came by link has a hint.
pub type Design {
  pub readonly id: Text,
  pub readonly name: Name,
  pub readonly layout: Layout,
  pub readonly hint: Volley? = none,
  kept: Record,
}

pub Design is Json

// What any course's dials start at.
pub const opening = opening_for(:first_hiccup)

// A save can be damaged and still be readable, so the best volley has to earn its stars again.
pub fn Design.record(self) -> Record {
  claim result == @kept
    or result == Record.unplayed(@kept.volley)
    or if @rescored() returns rescored { rescored == some(result) }
  claim (result.stars >= 1) == (result.best is not none)
  claim if result.best is some(best) {
    if Replay(@layout.course(), best) returns again { again.stars() == result.stars }
  }

  is_sound = if @kept.best is none {
    @kept.stars == 0
  } else {
    @kept.best_on(@layout.course()) is not none
  }

  if is_sound { @kept } else { @rescored() else Record.unplayed(@kept.volley) }
}

// Older saves didn't count a ring that a wind brings to rest right on a spire's foot. So a best
// volley with such a ring may earn other stars than were saved, and that isn't damage.
fn Design.rescored(self) -> Record? {
  flown = Replay(@layout.course(), try @kept.best)
  is_on_a_foot = flown.final_rings()
    .any(ring => ring.stage is :scored(index) and ring.hoop.y == flown.course.towers[index].height)
  if is_on_a_foot { Record { ..@kept, stars: flown.stars() } } else { none }
}

// What the course's link holds.
pub fn Design.dare(self) -> Dare? {
  claim if @record() returns record { (result is not none) == (record.stars >= 2) }
  claim if result is some(dare) {
    (is_blank(@name) or dare.contents.name == @name)
      and dare.contents.layout == @layout
      and @kept.best == dare.contents.volley
  }

  // An older save can have a course that came by link with a blank name.
  name: Name = if is_blank(@name) { "Unnamed course" } else { @name }
  Dare.of(Contents { name, layout: @layout, volley: try @record().best })
}

pub const max_courses = 20
pub data Full {}

// The oldest course is first.
pub type Workshop { pub readonly designs: List<Design> }
pub Workshop is Json

pub fn Workshop.new() -> Workshop { Workshop { designs: [] } }

pub fn Workshop.find(self, id: Str) -> read Design? { @designs.first_where(it => it.id == id) }

pub fn Workshop.is_full(self) -> Bool { @designs.size >= max_courses }

// Returns the id of the course to open, which is `new_id` unless the layout is here already.
pub fn Workshop.receive(edit self, dare: Dare, new_id: Str) -> Text {
  spec sent = dare.contents
  spec oldest = (old @designs).first_where(it => it.layout.is_same_as(sent.layout))
  claim fails == (oldest is none and old @designs.size >= 20)
  claim if fails or oldest is not none { identical(self, old self) }
  claim if oldest is some(known) { succeeds and result == known.id }
  claim if succeeds and oldest is none {
    result == new_id
      and @designs
        == old @designs + [
          Design {
            id: new_id,
            name: sent.name,
            layout: sent.layout,
            hint: with_middling_finish(sent.volley),
            kept: Record.unplayed(opening),
          },
        ]
  }

  Contents { name, layout, volley } = dare.contents
  if @designs.first_where(it => it.layout.is_same_as(layout)) is some(known) { return known.id }
  if @is_full() { fail Full {} }
  hint = with_middling_finish(volley)
  @designs.push(Design { id: new_id, name, layout, hint, kept: Record.unplayed(opening) })
  new_id
}

// The courses are in the same order, and only this one may have changed.
spec fn Workshop.differs_only_in(self, id: Str, before: Workshop) -> Bool {
  @designs.size == before.designs.size and every i, was in before.designs {
    @designs[i].id == was.id and (was.id == id or identical(@designs[i], was))
  }
}

pub fn Workshop.remove(edit self, id: Str) {
  claim identical(@designs, (old @designs).filter(it => it.id != id))

  @designs.retain(it => it.id != id)
}

// Another tab may have changed or deleted the course while the volley flew, and then the volley
// doesn't count.
pub fn Workshop.add_try(edit self, id: Str, attempt: Attempt) {
  proved require attempt.place == :course(id)
  claim @differs_only_in(id, old self)
  claim if (old self).find(id) is some(was) and was.layout.is_same_as(attempt.layout) {
    if was.record() returns before {
      @find(id) == Design { ..was, kept: before.after(attempt.landing()) }
    }
  } else {
    identical(self, old self)
  }

  // The stars that were just earned are the ones that it then shows.
  claim if (old self).find(id) is some(was) and was.layout.is_same_as(attempt.layout) {
    if was.record() returns before {
      @find(id) is some(now)
        and if now.record() returns shown {
          shown.stars == max(before.stars, attempt.replay.stars())
        }
    }
  }

  at = @designs.find_where(it => it.id == id) else return
  @designs[at].add_tries([attempt.landing()])
}

// This is the only way for a course to gain a star. Just the volleys that were flown at its layout
// count.
fn Design.add_tries(edit self, landings: [Landing]) {
  claim @id == old @id and @has_counted(landings, old self)

  counted = landings.filter(it => @layout.is_same_as(it.layout))
  if not counted.is_empty() { @kept = @record().after_all(counted) }
  prove counted.is_empty()
    or if (old self).record() returns before { @kept == before.after_all(counted) }
  prove counted.is_empty() or if @record() returns shown { shown == @kept }
}

// It's `was`, with just the volleys that were flown at its layout added to its record. It shows
// that record, so no star is lost to the check on its best volley.
spec fn Design.has_counted(self, landings: [Landing], was: Design) -> Bool {
  counted = landings.filter(it => was.layout.is_same_as(it.layout))
  if counted.is_empty() { return self == was }
  if was.record() returns before {
    self == Design { ..was, kept: before.after_all(counted) }
      and if @record() returns shown { shown == @kept }
  }
}

// What a course was as its editor opened. Another tab may have changed it since. The name is as if
// it had been typed, so that dropping the spaces around a link's name isn't a renaming.
pub data Original { name: Name?, layout: Layout }

// What Done does. `landings` are the editor's volleys, in the order that they landed.
pub fn Workshop.finish(
  edit self,
  id: Str,
  original: Original,
  name: Name,
  layout: Layout,
  landings: [Landing],
) {
  claim fails == ((old self).find(id) is none and old @designs.size >= 20)
  claim if fails { identical(self, old self) }

  // An editor that hasn't changed the layout costs the course nothing, whatever is saved by now.
  claim if (old self).find(id) is some(was) and layout.is_same_as(original.layout) {
    @find(id) is some(now) and now.has_lost_nothing_of(was)
  }

  // Nor does it undo a renaming, unless it has one of its own.
  claim if (old self).find(id) is some(was) and name == original.name {
    @find(id) is some(now) and now.name == was.name
  }

  // The volleys are counted after whatever the course loses, and on no other course.
  claim if (old self).find(id) is some(was) {
    @differs_only_in(id, old self)
      and @find(id) is some(now)
      and now.has_counted(landings, was.after_edit(original, name, layout))
  }

  claim if succeeds and (old self).find(id) is none {
    @designs.size == old @designs.size + 1
      and (every i, was in old @designs { @designs[i] == was })
      and @designs.last() is some(added)
      and added.has_counted(landings, Design { id, name, layout, kept: Record.unplayed(opening) })
  }

  // The course is new, or another tab has deleted it.
  if @find(id) is none {
    if @is_full() { fail Full {} }
    @designs.push(Design { id, name, layout, kept: Record.unplayed(opening) })
  }

  at = @designs.find_where(it => it.id == id) else panic("the course is there by now")
  edit design = @designs[at]

  // What this editor hasn't changed stays as it's saved, since another tab may have changed it.
  if name != original.name { design.name = name }
  if not layout.is_same_as(original.layout) and not design.layout.is_same_as(layout) {
    design = Design { id, name: design.name, layout, kept: Record.unplayed(design.kept.volley) }
  }

  design.add_tries(landings)
}

// Only a layout that's new to both the editor and the save takes the place of the saved one.
spec fn Design.after_edit(self, original: Original, typed: Name, layout: Layout) -> Design {
  name = if typed == original.name { @name } else { typed }
  if layout.is_same_as(original.layout) or @layout.is_same_as(layout) {
    Design { ..self, name }
  } else {
    Design { id: @id, name, layout, hint: none, kept: Record.unplayed(@kept.volley) }
  }
}

spec fn Design.has_lost_nothing_of(self, was: Design) -> Bool {
  @layout == was.layout
    and @hint == was.hint
    and if was.record() returns before {
      if @record() returns shown { shown.stars >= before.stars and shown.tries >= before.tries }
    }
}

// Each course is saved on a line of its own, with its own line breaks on both sides, and is read
// alone. So damage to one can't spread.
pub fn Workshop.to_saved(workshop: Workshop) -> Text {
  workshop.designs.map(design => "\n{json.encode(design)}\n").join("")
}

pub fn Workshop.from_saved(text: Str) -> Workshop? {
  var workshop = Workshop()
  for line in text.split('\n') {
    var design = json.try_decode<Design>(line) else continue

    // Two have the same id only if one is damaged, and there's no telling which.
    while workshop.find(design.id) is not none { design.id += "+" }
    workshop.designs.push(design)
  }

  workshop
}
