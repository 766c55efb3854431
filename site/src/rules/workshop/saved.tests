import random

test "a save reads back as it was" (name: Name, layout: Layout) {
  var workshop = three_courses("\n}\"\u{2028}\r")
  make_or_edit(edit workshop, "d", name, layout)
  expect reread(Workshop.to_saved(workshop)) == workshop
}

const debris: List<Text> = ["", "0", "-", "null", `{`, `}`, `[`, `"`, `\`, ",", "\n", "é"]

test "whatever happens to one course in the save, the others read back as they were" (
  name: Name,
  noise: Text,
  seed: u64,
) {
  var dice = random.new(seed)
  workshop = three_courses(name)
  victim = workshop.designs[dice.below(3)]
  others = workshop.designs.filter(it => it.id != victim.id)
  entry = Workshop.to_saved(Workshop { designs: [victim] })
  for patch in debris + [noise] {
    from = dice.below(entry.size)
    for to in [from, from + 1, from + dice.below(entry.size - from), entry.size] {
      damaged = concat([entry.bytes[..from], patch, entry.bytes[to..]]).utf8_lossy()
      after = reread(Workshop.to_saved(workshop).replace(entry, damaged))
      expect after.designs.filter(it => others.has(it)) == others
    }
  }
}

test "a course that takes another's id doesn't hide it" {
  var workshop = reread(Workshop.to_saved(three_courses("Three")).replace(`"a"`, `"b"`))
  workshop.remove(workshop.designs[0].id)
  expect workshop.designs.map(it => it.record().stars) == [3, 3]
}

test "stars that a damaged save gives to another layout, or makes up, are gone for good" {
  (was, now) =
    each((`"distance":96`, `"distance":66`), (`"stars":3`, `"stars":2`), (`"best"`, `"bet"`))
  var workshop = reread(Workshop.to_saved(three_courses("Three")).replace(was, now))
  expect record_in(workshop, "a") == Record { stars: 0, tries: 0, volley: snug }
  workshop.add_try("a", Attempt.on_course("a", workshop.designs[0].layout, puff(120, 1)))
  expect workshop.designs[0].kept.stars == 0
}
