import test_tabs { css, wait }
import ./helpers {
  delete_course, dials, has_tries, heading, in_workshop, is_in_window, listed, open_game,
  open_with_courses, piece_dials, puff_and_skip, saved_course, set_piece, set_volley, start_course,
  twin_teeth_picture, win_twin_teeth, wind_dial, workshop_key,
}
import ./rules/levels { Level, layout_of }
import ./rules/workshop { Workshop }

with test_tabs

test "a new course has level 1's tower and dials, and stars of its own" {
  set_time_limit(120s)
  tab = start_course()
  tab.click("Done")
  expect dials(tab) == ["5°", "8.4 m", "60"] and tab.is_disabled("Hint") and tab.is_disabled("Best")
  expect tab.is_disabled("Share")
  set_volley(tab, 0, [(93, 100)])
  puff_and_skip(tab)
  expect tab.is_enabled(css(".standing button"))
  expect tab.count(css(".victory .earned")) == 2
  tab.reload()
  expect heading(tab) == "My course" and listed(tab) == [("My course", 2)]
  tab.click("Level 1")
  expect tab.count(css(".earned")) == 0 and has_tries(tab, 0)
}

test "Twin Teeth can be made and won on a desktop, and on a phone either way up" {
  set_time_limit(300s)
  (width, height) = each((1280, 800), (360, 740), (844, 390))
  tab = open_game()
  tab.resize(width, height)
  win_twin_teeth(tab)
  expect tab.name_of(css("canvas")) == twin_teeth_picture and tab.is_visible("A perfect fit!")
  expect tab.texts(css(".outcome small"))
    == ["Ring 1: 8.0 m wide, at 47.8 m", "Ring 2: 8.8 m wide, at 68.2 m"]
  expect not tab.overflows_horizontally(css("html"))
}

test "only a Done that leaves a different layout costs a course its record" {
  set_time_limit(300s)
  tab = open_game()
  win_twin_teeth(tab)
  in_workshop(tab, "Edit Twin Teeth")
  tab.type("wind", "0")
  tab.type("direction", "0")
  tab.click("Cancel")

  in_workshop(tab, "Edit Twin Teeth")
  expect wind_dial(tab) == "3 m/s away"
  tab.type("Name", "Fangs")
  tab.click("Remove tower 1")
  tab.click("Add a tower")
  set_piece(tab, "tower 2", [48.0, 20.0, 5.0])
  tab.click("Done")
  expect listed(tab) == [("Fangs", 3)] and tab.is_enabled("Best")
  expect has_tries(tab, 1)

  in_workshop(tab, "Edit Fangs")
  tab.type("wind", "0")
  tab.click("Done")
  for _ in 0..2 {
    expect listed(tab) == [("Fangs", 0)] and tab.is_disabled("Best") and tab.is_disabled("Share")
    expect dials(tab) == ["12°", "6.7 m", "65", "10.0 m", "99"]
    expect has_tries(tab, 0)
    tab.reload()
  }

  puff_and_skip(tab)
  expect tab.count(css(".outcome"), showing: "Clipped the spire") == 2
}

test "the copy of each level is that level's layout, with no record" {
  set_time_limit(300s)
  tab = open_game()
  set_volley(tab, 0, [(80, 82)])
  puff_and_skip(tab)
  for level in Level.all {
    tab.click("Level {level.number()}")
    in_workshop(tab, "Copy “{level.title}”")
    tab.click("Done")
    expect dials(tab) == ["5°", "8.4 m", "60"] and tab.is_disabled("Hint")
  }

  saved = Workshop.from_saved(tab.stored(:local, workshop_key) else "") else Workshop()
  expect saved.designs.map(it => it.layout) == Level.all.map(layout_of)
  in_workshop(tab, "Play The Floating Isle")
  set_volley(tab, -7, [(109, 42), (81, 95), (63, 84)])
  puff_and_skip(tab)
  expect tab.is_visible("A perfect fit!") and tab.count(css("#stars-8 .earned")) == 0
  in_workshop(tab, "Copy “The Floating Isle”")
  tab.click("Done")
  expect listed(tab).map(row => row.1) == [0, 0, 0, 0, 0, 0, 0, 3, 0, 0, 0]
}

test "a course whose tower has no snug fit can still be played" {
  tab = open_game()
  tab.click("Level 6")
  in_workshop(tab, "Copy “The Needle”")
  tab.type("tower 1 width", "22")
  expect tab.name_of(css("canvas")) == "A dragon faces a spire at 55 m that has no snug fit"
  tab.click("Done")
  puff_and_skip(tab)
  expect tab.texts(css(".summary b")) == ["0 of 1 spire ringed"]
}

test "a ring around two spires earns one star, whichever tower was added first" {
  set_time_limit(120s)
  (first, second) = each((49.5, 46.5), (46.5, 49.5))
  tab = start_course()
  set_piece(tab, "tower 1", [first, 14.0, 1.5])
  tab.click("Add a tower")
  set_piece(tab, "tower 2", [second, 14.0, 1.5])
  tab.click("Done")
  set_volley(tab, 0, [(80, 82)])
  puff_and_skip(tab)
  expect tab.texts(css(".outcome b")) == ["On the spire, but 1.5 m loose"]
  expect listed(tab) == [("My course", 1)] and tab.is_disabled("Share")
}

test "Done waits for a name of 1 to 30 characters" {
  tab = start_course()
  for (length, is_name) in [(0, false), (30, true), (31, false)] {
    tab.type("Name", "s".repeat(length))
    expect tab.is_enabled("Done") == is_name
      and tab.is_visible("Use 1 to 30 characters.") != is_name
  }
}

test "a space after a typed name of 30 letters is dropped, and doesn't count" {
  tab = start_course()
  name = "s".repeat(30)
  tab.type("Name", "{name} ")
  tab.click("Done")
  expect tab.stored(:local, workshop_key) is some(saved) and saved.contains("\"name\":\"{name}\"")
}

test "a 21st course is refused with a message, even if another tab has just taken the last place" {
  set_time_limit(120s)
  names = List.filled_by(20, i => "Course {i}")
  tab = open_with_courses(names)
  tab.click("Workshop")
  tab.click(each("New course", "Copy “First Hiccup”"))
  expect tab.has_text(css(".toast"), "The workshop is full") and not tab.is_visible("Done")
  tab.click("Close")
  wait(10s)
  delete_course(tab, "Course 7")
  in_workshop(tab, "New course")
  tab.store(:local, workshop_key, names.map(name => saved_course(name)).join(""))
  tab.click("Done")
  expect tab.has_text(css(".toast"), "The workshop is full") and tab.is_visible("Done")
}

test "a keyboard can add a piece and place it, with the picture and each dial in view" {
  set_time_limit(300s)
  (width, height) = each((320, 568), (360, 740), (844, 390), (961, 545))
  tab = open_game()
  tab.resize(width, height)
  in_workshop(tab, "New course")
  tab.press_in("Add a tower", "enter")
  tab.press("tab")
  for dial in ["distance", "height", "width"] {
    tab.press("tab")
    tab.press("right")
    expect tab.is_focused("tower 2 {dial}")
    box = tab.bounding_box(css(".dial:focus-within"))
    expect is_in_window(box, width, height)
      and is_in_window(tab.bounding_box(css("canvas")), width, height)
    for cover in [".stage", ".trigger"] { expect not box.overlaps(tab.bounding_box(css(cover))) }
  }

  expect piece_dials(tab) == ["65.5 m", "14.5 m", "4.5 m"]
  expect not tab.overflows_horizontally(css("html"))
}

test "nothing that a person does at random in the editor breaks the page" {
  set_time_limit(120s)
  tab = open_with_courses(["Mine"])
  in_workshop(tab, "Edit Mine")
  tab.run_random_steps(40)
}
