import ./levels { layout_of }
import ./volley { volley_of }

const plain = layout_of(:first_hiccup)
const windy = Layout { ..plain, wind: 1 }

fn puff(size: Int, strength: Int) -> Volley { volley_of(0, [(size, strength)]) }

// On the plain layout, these earn three stars, two and none.
const snug = puff(80, 82)
const loose = puff(93, 100)
const short = puff(80, 25)

fn reread(text: Str) -> Workshop { Workshop.from_saved(text) else Workshop() }

fn record_in(workshop: Workshop, id: Str) -> Record {
  (workshop.find(id) else panic("it's there")).record()
}

// Presses Done in an editor that opened on what's saved now, and has fired nothing.
fn make_or_edit(edit workshop: Workshop, id: Str, name: Name, layout: Layout) {
  saved = workshop.find(id)
  original = Original { name: saved?.name, layout: saved?.layout else plain }
  workshop.finish(id, original, name, layout, [])
}

// Each of its three courses has been won with three stars.
fn three_courses(name: Name) -> Workshop {
  var workshop = Workshop()
  for id in ["a", "b", "c"] {
    _ = make_or_edit(edit workshop, id, name, plain) catch _ { panic("there's room") }
    workshop.add_try(id, Attempt.on_course(id, plain, snug))
  }

  workshop
}

test "a course keeps its best stars and volley, and counts its own tries" {
  var workshop = three_courses("Three")
  for volley in [loose, short] { workshop.add_try("b", Attempt.on_course("b", plain, volley)) }
  expect record_in(workshop, "b") == Record { stars: 3, tries: 3, volley: short, best: snug }
  expect record_in(workshop, "a") == Record { stars: 3, tries: 1, volley: snug, best: snug }
}

test "a volley doesn't count if its course was changed or deleted while it flew" {
  var workshop = three_courses("Three")
  make_or_edit(edit workshop, "a", "Windy", windy)
  workshop.remove("b")
  before = workshop
  for id in ["a", "b"] { workshop.add_try(id, Attempt.on_course(id, plain, snug)) }
  expect workshop == before
}

test "a 21st course is refused, but any of 20 can still be edited" {
  var workshop = Workshop()
  for number in 1..=20 { make_or_edit(edit workshop, "{number}", "Mine", plain) }
  expect make_or_edit(edit workshop, "21", "Mine", plain) fails Full {}
  make_or_edit(edit workshop, "20", "Mine", windy)
  workshop.remove("3")
  make_or_edit(edit workshop, "21", "Mine", plain)
  expect workshop.designs.size == 20 and workshop.designs[19].id == "21"
}

fn dare_on(layout: Layout, volley: Volley) -> Dare {
  Dare.of(Contents { name: "Dared", layout, volley }) else panic("it wins")
}

test "only a course with two stars or more can be shared, and with its best volley" {
  var workshop = Workshop()
  make_or_edit(edit workshop, "a", "Mine", plain)
  make_or_edit(edit workshop, "b", "Mine", layout_of(:two_sisters))
  workshop.add_try("b", Attempt.on_course("b", layout_of(:two_sisters), puff(80, 75)))
  expect workshop.designs.map(it => (it.record().stars, it.dare() is none))
    == [(0, true), (1, true)]
  for volley in [loose, short] { workshop.add_try("a", Attempt.on_course("a", plain, volley)) }
  expect workshop.designs[0].dare()?.contents
    == Contents { name: "Mine", layout: plain, volley: loose }
}

test "a link adds an unplayed course, whose hint lasts until its layout changes" {
  var workshop = Workshop()
  expect workshop.receive(dare_on(plain, snug), "new") == "new"
  expect record_in(workshop, "new") == Record { stars: 0, tries: 0, volley: opening }
  make_or_edit(edit workshop, "new", "Renamed", plain)
  expect workshop.designs[0].hint == puff(80, 50)
  make_or_edit(edit workshop, "new", "Renamed", windy)
  expect workshop.designs[0].hint is none
}

test "a link to a layout that's here opens the oldest such course, even in a full workshop" {
  var workshop = three_courses("Three")
  make_or_edit(edit workshop, "a", "Windy", windy)
  for number in 4..=20 { make_or_edit(edit workshop, "{number}", "Mine", plain) }
  before = workshop
  expect workshop.receive(dare_on(plain, loose), "new") == "b"
  expect workshop.receive(dare_on(Layout { ..plain, wind: -1 }, snug), "new") fails Full {}
  expect workshop == before
}
