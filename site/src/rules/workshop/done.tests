import ../levels { layout_of }

fn landed(layout: Layout, volley: Volley) -> Landing {
  Attempt.on_course("a", layout, volley).landing()
}

const as_made = Original { name: "Three", layout: plain }

test "a new name loses nothing, and a new layout loses all but the dials" {
  var workshop = three_courses("Three")
  make_or_edit(edit workshop, "a", "Renamed", plain)
  make_or_edit(edit workshop, "b", "Windy", windy)
  expect workshop.designs.map(it => it.name) == ["Renamed", "Windy", "Three"]
  expect workshop.designs.map(it => it.record().stars) == [3, 0, 3]
  expect record_in(workshop, "b") == Record { stars: 0, tries: 0, volley: snug }
}

test "Done counts the editor's volleys in order, on a new course or on top of an old record" {
  var workshop = three_courses("Three")
  also_loose = puff(94, 100)
  for id in ["a", "new"] {
    workshop.finish(
      id,
      as_made,
      "Done",
      plain,
      [loose, also_loose, short].map(it => landed(plain, it)),
    )
  }

  expect record_in(workshop, "a") == Record { stars: 3, tries: 4, volley: short, best: snug }
  expect record_in(workshop, "new")
    == Record { stars: 2, tries: 3, volley: short, best: also_loose }
}

test "Done clears a new layout's record, and then counts just the volleys that were flown at it" {
  var workshop = three_courses("Three")
  workshop.finish("a", as_made, "Windy", windy, [landed(windy, short), landed(plain, snug)])
  workshop.finish("b", as_made, "Plain", plain, [landed(windy, short)])
  expect record_in(workshop, "a") == Record { stars: 0, tries: 1, volley: short }
  expect record_in(workshop, "b") == Record { stars: 3, tries: 1, volley: snug, best: snug }
}

test "an editor that has only reordered its pieces counts the volleys flown at the saved layout" {
  var workshop = three_courses("Three")
  sisters = layout_of(:two_sisters)
  swapped = Layout { ..sisters, towers: sisters.towers.reversed() }
  landings = [landed(plain, short), landed(swapped, loose)]
  workshop.finish("a", Original { name: "Old", layout: sisters }, "Old", swapped, landings)
  expect workshop.designs[0].name == "Three" and workshop.designs[0].layout == plain
  expect record_in(workshop, "a") == Record { stars: 3, tries: 2, volley: short, best: snug }
}

test "firing and then pressing Done is the same as pressing Done and then firing" (
  shots: List<(Bool, u8)>,
  is_new: Bool,
  ends_windy: Bool,
) {
  set_time_limit(120s)
  (id, layout) = (Text(if is_new { "new" } else { "a" }), if ends_windy { windy } else { plain })
  var played = three_courses("Three"), edited = copy played, landings = List<Landing>()
  make_or_edit(edit played, id, "Done", layout)
  for (is_windy, choice) in shots {
    volley = [snug, loose, short, puff(81, 84), puff(94, 100)][Int(choice) % 5]
    attempt = Attempt.on_course(id, if is_windy { windy } else { plain }, volley)
    if is_windy == ends_windy { played.add_try(id, attempt) }
    landings.push(attempt.landing())
  }

  edited.finish(id, as_made, "Done", layout, landings)
  expect edited == played
}
