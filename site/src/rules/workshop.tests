import random
import ./levels { layout_of }
import ./volley { Puff }

const plain = layout_of(:first_hiccup)
const windy = Layout { ..plain, wind: 1 }

fn puff(size: Int, strength: Int) -> Volley {
  Volley { direction: 0, puffs: [Puff { size, strength }] }
}

// On the plain layout, these earn three stars, two and none.
const snug = puff(80, 82)
const loose = puff(93, 100)
const short = puff(80, 25)

fn reread(text: Str) -> Workshop { Workshop.from_saved(text) else Workshop() }

fn record_in(workshop: Workshop, id: Str) -> Record {
  (workshop.find(id) else panic("it's there")).record()
}

// Presses Done in an editor that opened on what's saved now, and has fired nothing.
fn make_or_edit(edit workshop: Workshop, id: Str, name: Name, layout: Layout) {
  saved = workshop.find(id)
  original = Original { name: saved?.name, layout: saved?.layout else plain }
  workshop.finish(id, original, name, layout, [])
}

// Each of its three courses has been won with three stars.
fn three_courses(name: Name) -> Workshop {
  var workshop = Workshop()
  for id in ["a", "b", "c"] {
    _ = make_or_edit(edit workshop, id, name, plain) catch _ { panic("there's room") }
    workshop.add_try(id, Attempt.on_course(id, plain, snug))
  }

  workshop
}

test "a course keeps its best stars and volley, and counts its own tries" {
  var workshop = three_courses("Three")
  for volley in [loose, short] { workshop.add_try("b", Attempt.on_course("b", plain, volley)) }
  expect record_in(workshop, "b") == Record { stars: 3, tries: 3, volley: short, best: snug }
  expect record_in(workshop, "a") == Record { stars: 3, tries: 1, volley: snug, best: snug }
}

test "a new name loses nothing, and a new layout loses all but the dials" {
  var workshop = three_courses("Three")
  make_or_edit(edit workshop, "a", "Renamed", plain)
  make_or_edit(edit workshop, "b", "Windy", windy)
  expect workshop.designs.map(it => it.name) == ["Renamed", "Windy", "Three"]
  expect workshop.designs.map(it => it.record().stars) == [3, 0, 3]
  expect record_in(workshop, "b") == Record { stars: 0, tries: 0, volley: snug }
}

test "a volley doesn't count if its course was changed or deleted while it flew" {
  var workshop = three_courses("Three")
  make_or_edit(edit workshop, "a", "Windy", windy)
  workshop.remove("b")
  before = workshop
  for id in ["a", "b"] { workshop.add_try(id, Attempt.on_course(id, plain, snug)) }
  expect workshop == before
}

fn landed(layout: Layout, volley: Volley) -> Landing {
  Attempt.on_course("a", layout, volley).landing()
}

const as_made = Original { name: "Three", layout: plain }

test "Done counts the editor's volleys in order, on a new course or on top of an old record" {
  var workshop = three_courses("Three")
  also_loose = puff(94, 100)
  for id in ["a", "new"] {
    workshop.finish(
      id,
      as_made,
      "Done",
      plain,
      [loose, also_loose, short].map(it => landed(plain, it)),
    )
  }

  expect record_in(workshop, "a") == Record { stars: 3, tries: 4, volley: short, best: snug }
  expect record_in(workshop, "new")
    == Record { stars: 2, tries: 3, volley: short, best: also_loose }
}

test "Done clears a new layout's record, and then counts just the volleys that were flown at it" {
  var workshop = three_courses("Three")
  workshop.finish("a", as_made, "Windy", windy, [landed(windy, short), landed(plain, snug)])
  workshop.finish("b", as_made, "Plain", plain, [landed(windy, short)])
  expect record_in(workshop, "a") == Record { stars: 0, tries: 1, volley: short }
  expect record_in(workshop, "b") == Record { stars: 3, tries: 1, volley: snug, best: snug }
}

test "an editor that has only reordered its pieces counts the volleys flown at the saved layout" {
  var workshop = three_courses("Three")
  sisters = layout_of(:two_sisters)
  swapped = Layout { ..sisters, towers: sisters.towers.reversed() }
  landings = [landed(plain, short), landed(swapped, loose)]
  workshop.finish("a", Original { name: "Old", layout: sisters }, "Old", swapped, landings)
  expect workshop.designs[0].name == "Three" and workshop.designs[0].layout == plain
  expect record_in(workshop, "a") == Record { stars: 3, tries: 2, volley: short, best: snug }
}

test "firing and then pressing Done is the same as pressing Done and then firing" (
  shots: List<(Bool, u8)>,
  is_new: Bool,
  ends_windy: Bool,
) {
  set_time_limit(120s)
  (id, layout) = (Text(if is_new { "new" } else { "a" }), if ends_windy { windy } else { plain })
  var played = three_courses("Three"), edited = copy played, landings = List<Landing>()
  make_or_edit(edit played, id, "Done", layout)
  for (is_windy, choice) in shots {
    volley = [snug, loose, short, puff(81, 84), puff(94, 100)][Int(choice) % 5]
    attempt = Attempt.on_course(id, if is_windy { windy } else { plain }, volley)
    if is_windy == ends_windy { played.add_try(id, attempt) }
    landings.push(attempt.landing())
  }

  edited.finish(id, as_made, "Done", layout, landings)
  expect edited == played
}

test "a 21st course is refused, but any of 20 can still be edited" {
  var workshop = Workshop()
  for number in 1..=20 { make_or_edit(edit workshop, "{number}", "Mine", plain) }
  expect make_or_edit(edit workshop, "21", "Mine", plain) fails Full {}
  make_or_edit(edit workshop, "20", "Mine", windy)
  workshop.remove("3")
  make_or_edit(edit workshop, "21", "Mine", plain)
  expect workshop.designs.size == 20 and workshop.designs[19].id == "21"
}

test "a save reads back as it was" (name: Name, layout: Layout) {
  var workshop = three_courses("\n}\"\u{2028}\r")
  make_or_edit(edit workshop, "d", name, layout)
  expect reread(Workshop.to_saved(workshop)) == workshop
}

const debris: List<Text> = ["", "0", "-", "null", `{`, `}`, `[`, `"`, `\`, ",", "\n", "é"]

test "whatever happens to one course in the save, the others read back as they were" (
  name: Name,
  noise: Text,
  seed: u64,
) {
  var dice = random.new(seed)
  workshop = three_courses(name)
  victim = workshop.designs[dice.below(3)]
  others = workshop.designs.filter(it => it.id != victim.id)
  entry = Workshop.to_saved(Workshop { designs: [victim] })
  for patch in debris + [noise] {
    from = dice.below(entry.size)
    for to in [from, from + 1, from + dice.below(entry.size - from), entry.size] {
      damaged = concat([entry.bytes[..from], patch, entry.bytes[to..]]).utf8_lossy()
      after = reread(Workshop.to_saved(workshop).replace(entry, damaged))
      expect after.designs.filter(it => others.has(it)) == others
    }
  }
}

test "a course that takes another's id doesn't hide it" {
  var workshop = reread(Workshop.to_saved(three_courses("Three")).replace(`"a"`, `"b"`))
  workshop.remove(workshop.designs[0].id)
  expect workshop.designs.map(it => it.record().stars) == [3, 3]
}

test "stars that a damaged save gives to another layout, or makes up, are gone for good" {
  (was, now) =
    each((`"distance":96`, `"distance":66`), (`"stars":3`, `"stars":2`), (`"best"`, `"bet"`))
  var workshop = reread(Workshop.to_saved(three_courses("Three")).replace(was, now))
  expect record_in(workshop, "a") == Record { stars: 0, tries: 0, volley: snug }
  workshop.add_try("a", Attempt.on_course("a", workshop.designs[0].layout, puff(120, 1)))
  expect workshop.designs[0].kept.stars == 0
}

test "a course that was saved when a ring slipped past its spire keeps its record, and gains the ring" {
  saved = `{"id":"a","name":"Old","layout":{"towers":[{"distance":104,"height":37,"width":12},`
    + `{"distance":81,"height":10,"width":12}],"wind":-1},"kept":{"stars":1,"tries":7,`
    + `"volley":{"direction":0,"puffs":[{"size":80,"strength":25}]},`
    + `"best":{"direction":7,"puffs":[{"size":95,"strength":86},{"size":69,"strength":20}]}}}`
  puffs = [Puff { size: 95, strength: 86 }, Puff { size: 69, strength: 20 }]
  var workshop = reread(saved)
  kept = Record { stars: 3, tries: 7, volley: short, best: Volley { direction: 7, puffs } }
  expect record_in(workshop, "a") == kept and workshop.designs[0].dare() is not none
  workshop.add_try("a", Attempt.on_course("a", workshop.designs[0].layout, short))
  expect workshop.designs[0].kept == Record { ..kept, tries: 8 }
}

test "a course that was saved with a blank name keeps its record, and can still be shared" {
  workshop = reread(Workshop.to_saved(three_courses("Three")).replace("Three", "   "))
  expect record_in(workshop, "a") == Record { stars: 3, tries: 1, volley: snug, best: snug }
  dare = workshop.designs[0].dare() else panic("it has three stars")
  expect Dare.from_code(dare.code()).contents.name == "Unnamed course"
}

fn dare_on(layout: Layout, volley: Volley) -> Dare {
  Dare.of(Contents { name: "Dared", layout, volley }) else panic("it wins")
}

test "only a course with two stars or more can be shared, and with its best volley" {
  var workshop = Workshop()
  make_or_edit(edit workshop, "a", "Mine", plain)
  make_or_edit(edit workshop, "b", "Mine", layout_of(:two_sisters))
  workshop.add_try("b", Attempt.on_course("b", layout_of(:two_sisters), puff(80, 75)))
  expect workshop.designs.map(it => (it.record().stars, it.dare() is none))
    == [(0, true), (1, true)]
  for volley in [loose, short] { workshop.add_try("a", Attempt.on_course("a", plain, volley)) }
  expect workshop.designs[0].dare()?.contents
    == Contents { name: "Mine", layout: plain, volley: loose }
}

test "a link adds an unplayed course, whose hint lasts until its layout changes" {
  var workshop = Workshop()
  expect workshop.receive(dare_on(plain, snug), "new") == "new"
  expect record_in(workshop, "new") == Record { stars: 0, tries: 0, volley: opening }
  make_or_edit(edit workshop, "new", "Renamed", plain)
  expect workshop.designs[0].hint == puff(80, 50)
  make_or_edit(edit workshop, "new", "Renamed", windy)
  expect workshop.designs[0].hint is none
}

test "a link to a layout that's here opens the oldest such course, even in a full workshop" {
  var workshop = three_courses("Three")
  make_or_edit(edit workshop, "a", "Windy", windy)
  for number in 4..=20 { make_or_edit(edit workshop, "{number}", "Mine", plain) }
  before = workshop
  expect workshop.receive(dare_on(plain, loose), "new") == "b"
  expect workshop.receive(dare_on(Layout { ..plain, wind: -1 }, snug), "new") fails Full {}
  expect workshop == before
}
