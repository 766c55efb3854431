// The list of the player's own courses. Its parts are in workshop/, and only they can change one.
import json { Json }
import ./attempt { Attempt, Landing }
import ./dare { Contents, Dare }
import ./layout { Layout }
import ./levels { opening_for, with_middling_finish }
import ./name { Name, is_blank }
import ./progress { Record }
import ./replay { Replay }
import ./volley { Volley }

part workshop/design, workshop/done, workshop/older_saves, workshop/saved

pub const max_courses = 20
pub data Full {}

// The oldest course is first.
pub type Workshop { pub readonly designs: List<Design> }
pub Workshop is Json

pub fn Workshop.new() -> Workshop { Workshop { designs: [] } }

pub fn Workshop.find(self, id: Str) -> read Design? { @designs.first_where(it => it.id == id) }

pub fn Workshop.is_full(self) -> Bool { @designs.size >= max_courses }

// Returns the id of the course to open, which is `new_id` unless the layout is here already.
pub fn Workshop.receive(edit self, dare: Dare, new_id: Str) -> Text {
  spec sent = dare.contents
  spec oldest = (old @designs).first_where(it => it.layout.is_same_as(sent.layout))
  claim fails == (oldest is none and old @designs.size >= 20)
  claim if fails or oldest is not none { identical(self, old self) }
  claim if oldest is some(known) { succeeds and result == known.id }
  claim if succeeds and oldest is none {
    result == new_id
      and @designs
        == old @designs + [
          Design {
            id: new_id,
            name: sent.name,
            layout: sent.layout,
            hint: with_middling_finish(sent.volley),
            kept: Record.unplayed(opening),
          },
        ]
  }

  Contents { name, layout, volley } = dare.contents
  if @designs.first_where(it => it.layout.is_same_as(layout)) is some(known) { return known.id }
  if @is_full() { fail Full {} }
  hint = with_middling_finish(volley)
  @designs.push(Design { id: new_id, name, layout, hint, kept: Record.unplayed(opening) })
  new_id
}

pub fn Workshop.remove(edit self, id: Str) {
  claim identical(@designs, (old @designs).filter(it => it.id != id))

  @designs.retain(it => it.id != id)
}

// Another tab may have changed or deleted the course while the volley flew, and then the volley
// doesn't count.
pub fn Workshop.add_try(edit self, id: Str, attempt: Attempt) {
  proved require attempt.place == :course(id)
  claim @differs_only_in(id, old self)
  claim if (old self).find(id) is some(was) and was.layout.is_same_as(attempt.layout) {
    if was.record() returns before {
      @find(id) == Design { ..was, kept: before.after(attempt.landing()) }
    }
  } else {
    identical(self, old self)
  }

  // The stars that were just earned are the ones that it then shows.
  claim if (old self).find(id) is some(was) and was.layout.is_same_as(attempt.layout) {
    if was.record() returns before {
      @find(id) is some(now)
        and if now.record() returns shown {
          shown.stars == max(before.stars, attempt.replay.stars())
        }
    }
  }

  at = @designs.find_where(it => it.id == id) else return
  @designs[at].add_tries([attempt.landing()])
}

// The courses are in the same order, and only this one may have changed.
spec fn Workshop.differs_only_in(self, id: Str, before: Workshop) -> Bool {
  @designs.size == before.designs.size and every i, was in before.designs {
    @designs[i].id == was.id and (was.id == id or identical(@designs[i], was))
  }
}
