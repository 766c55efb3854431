import ../volley { volley_of }

test "a course that was saved when a ring slipped past its spire keeps its record, and gains the ring" {
  saved = `{"id":"a","name":"Old","layout":{"towers":[{"distance":104,"height":37,"width":12},`
    + `{"distance":81,"height":10,"width":12}],"wind":-1},"kept":{"stars":1,"tries":7,`
    + `"volley":{"direction":0,"puffs":[{"size":80,"strength":25}]},`
    + `"best":{"direction":7,"puffs":[{"size":95,"strength":86},{"size":69,"strength":20}]}}}`
  var workshop = reread(saved)
  kept = Record { stars: 3, tries: 7, volley: short, best: volley_of(7, [(95, 86), (69, 20)]) }
  expect record_in(workshop, "a") == kept and workshop.designs[0].dare() is not none
  workshop.add_try("a", Attempt.on_course("a", workshop.designs[0].layout, short))
  expect workshop.designs[0].kept == Record { ..kept, tries: 8 }
}

test "a course that was saved with a blank name keeps its record, and can still be shared" {
  workshop = reread(Workshop.to_saved(three_courses("Three")).replace("Three", "   "))
  expect record_in(workshop, "a") == Record { stars: 3, tries: 1, volley: snug, best: snug }
  dare = workshop.designs[0].dare() else panic("it has three stars")
  expect Dare.from_code(dare.code()).contents.name == "Unnamed course"
}
