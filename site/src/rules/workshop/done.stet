// What the editor's Done does to the workshop.
part of workshop

// What a course was as its editor opened. Another tab may have changed it since. The name is as if
// it had been typed, so that dropping the spaces around a link's name isn't a renaming.
pub data Original { name: Name?, layout: Layout }

// `name` and `layout` are the editor's now, and `landings` are its volleys, with the oldest first.
pub fn Workshop.finish(
  edit self,
  id: Str,
  original: Original,
  name: Name,
  layout: Layout,
  landings: [Landing],
) {
  claim fails == ((old self).find(id) is none and old @designs.size >= 20)
  claim if fails { identical(self, old self) }

  // An editor that hasn't changed the layout costs the course nothing, whatever is saved by now.
  claim if (old self).find(id) is some(was) and layout.is_same_as(original.layout) {
    @find(id) is some(now) and now.has_lost_nothing_of(was)
  }

  // Nor does it undo a renaming, unless it has one of its own.
  claim if (old self).find(id) is some(was) and name == original.name {
    @find(id) is some(now) and now.name == was.name
  }

  // The volleys are counted after whatever the course loses, and on no other course.
  claim if (old self).find(id) is some(was) {
    @differs_only_in(id, old self)
      and @find(id) is some(now)
      and now.has_counted(landings, was.after_edit(original, name, layout))
  }

  claim if succeeds and (old self).find(id) is none {
    @designs.size == old @designs.size + 1
      and (every i, was in old @designs { @designs[i] == was })
      and @designs.last() is some(added)
      and added.has_counted(landings, Design { id, name, layout, kept: Record.unplayed(opening) })
  }

  // The course is new, or another tab has deleted it.
  if @find(id) is none {
    if @is_full() { fail Full {} }
    @designs.push(Design { id, name, layout, kept: Record.unplayed(opening) })
  }

  at = @designs.find_where(it => it.id == id) else panic("the course is there by now")
  edit design = @designs[at]

  // What this editor hasn't changed stays as it's saved, since another tab may have changed it.
  if name != original.name { design.name = name }
  if not layout.is_same_as(original.layout) and not design.layout.is_same_as(layout) {
    design = Design { id, name: design.name, layout, kept: Record.unplayed(design.kept.volley) }
  }

  design.add_tries(landings)
}

// Only a layout that's new to both the editor and the save takes the place of the saved one.
spec fn Design.after_edit(self, original: Original, typed: Name, layout: Layout) -> Design {
  name = if typed == original.name { @name } else { typed }
  if layout.is_same_as(original.layout) or @layout.is_same_as(layout) {
    Design { ..self, name }
  } else {
    Design { id: @id, name, layout, hint: none, kept: Record.unplayed(@kept.volley) }
  }
}

spec fn Design.has_lost_nothing_of(self, was: Design) -> Bool {
  @layout == was.layout
    and @hint == was.hint
    and if was.record() returns before {
      if @record() returns shown { shown.stars >= before.stars and shown.tries >= before.tries }
    }
}
