// Going to a level or a course, and into and out of the editor. Each of these moves settles what
// becomes of the dials, and of the volley on show.
import page
import widgets/toasts
import ./bench
import ./dials
import ./game
import ./playback
import ./rules/attempt { Place }
import ./rules/dare { Dare }
import ./rules/draft { Draft }
import ./rules/layout { Layout }
import ./rules/levels { layout_of }
import ./rules/workshop { max_courses }
import ./saves

pub fn open(next: Place) {
  if next != game.chosen { move_to(next) }
  saves.save_place(game.place)
}

fn move_to(next: Place) {
  leave_chosen_place()
  game.choose(next)
  dials.recall(next)
}

fn leave_chosen_place() {
  dials.remember_for(game.chosen)
  playback.abandon()
}

task leave_a_deleted_course {
  run while game.chosen != game.place and not bench.is_editing

  move_to(game.place)
}

pub fn receive(dare: Dare) {
  id = saves.save_dare(dare)
  discard_draft()
  open(:course(id))
}

// These two return false if there's no room for another course.
pub fn new_course() -> Bool { begin_course("My course", layout_of(:first_hiccup)) }
pub fn copy_course() -> Bool { begin_course(game.venue.name, game.venue.layout) }

fn begin_course(name: Str, start: Layout) -> Bool {
  if saves.workshop.is_full() {
    say_full()
    return false
  }

  open_editor(Draft(page.uuid(), name, start))
  dials.start_afresh()
  true
}

fn say_full() {
  toasts.show("The workshop is full, with {max_courses} courses. Delete one first.", kind: :error)
}

pub fn edit_course(id: Text) {
  design = saves.workshop.find(id) else return
  open_editor(Draft(id, design.name, design.layout))
  dials.recall(:course(id))
}

fn open_editor(draft: Draft) {
  leave_chosen_place()
  bench.open(draft)
}

fn close_editor() {
  bench.close()
  playback.abandon()
}

// This goes back to what was open, with its dials as they were left.
pub fn discard_draft() {
  if not bench.is_editing { return }
  close_editor()
  dials.recall(game.chosen)
}

// What Done does on the page. Workshop.finish has what it does to the course.
pub fn keep_draft() {
  draft = copy bench.draft else return
  name = draft.name() else return
  saves.save_course(draft, name, bench.landings) catch _ { return say_full() }
  close_editor()

  // The editor's dials become the course's, so this doesn't use `open`, which would recall older
  // ones. Those of the place that was open were remembered as the editor opened.
  game.choose(:course(draft.id))
  saves.save_place(game.place)
}
