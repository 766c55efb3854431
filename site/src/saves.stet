// What the browser keeps of the game: the levels' records, the courses, and which one was open.
import page
import storage
import ./bench
import ./rules/attempt { Attempt, Landing, Place }
import ./rules/dare { Dare }
import ./rules/draft { Draft }
import ./rules/levels { Level }
import ./rules/name { Name }
import ./rules/progress { Progress }
import ./rules/workshop { Workshop }

live saved_progress =
  storage.slot("smoke-rings.progress", Progress(), from_text: Progress.from_saved)

pub live progress = @saved_progress.value

live saved_workshop = storage.slot(
  "smoke-rings.workshop",
  Workshop(),
  from_text: Workshop.from_saved,
  to_text: Workshop.to_saved,
)

pub live workshop = @saved_workshop.value

// This holds a level's name or a course's id, though its key is from before there were courses.
live saved_place = storage.slot("smoke-rings.level", "")

pub fn last_place() -> Place {
  saved = @saved_place.value
  if Level.from_name(saved) is some(level) { :level(level) } else { :course(saved) }
}

pub fn save_place(place: Place) {
  @saved_place.set(match place {
    :level(level) => level.name
    :course(id) => id
  })
}

pub fn save_try(landed: Attempt) {
  proved require not bench.is_editing

  match landed.place {
    :level(level) => @saved_progress.change(it => it.add_try(level, landed))
    :course(id) => @saved_workshop.change(it => it.add_try(id, landed))
  }
}

pub fn save_course(draft: Draft, name: Name, landings: List<Landing>) {
  @saved_workshop.change(it => it.finish(draft.id, draft.original, name, draft.layout, landings))
}

// Returns the id of the course that has the link's layout.
pub fn save_dare(dare: Dare) -> Text {
  new_id = page.uuid()
  @saved_workshop.change(it => it.receive(dare, new_id))
}

pub fn delete_course(id: Text) { @saved_workshop.change(it => it.remove(id)) }
