// Two tabs that play or edit at once, and share what the browser has saved.
import test_tabs { BrowserTab, css, wait }
import ./helpers {
  build_twin_teeth, delete_course, dials, fire_in_editor, gift, has_tries, heading, in_workshop,
  link_to, listed, make_my_course, open_game, open_with_courses, puff_and_skip, saved_course,
  set_piece, set_volley, wind_dial, workshop_key,
}

with test_tabs

test "two tabs that play levels at once keep each other's stars" {
  set_time_limit(120s)
  (first, second) = (open_game(), open_game())
  second.click("Level 2")
  set_volley(first, 0, [(93, 100)])
  set_volley(second, 12, [(75, 97)])
  first.click("Hiccup!")
  second.click("Hiccup!")
  wait(9s)
  for tab in [first, second] {
    expect tab.count(css("#stars-1 .earned")) == 2 and tab.count(css("#stars-2 .earned")) == 3
  }
}

test "two tabs that play courses at once keep each other's stars" {
  set_time_limit(120s)
  (first, second) = (open_with_courses(["One", "Two"]), open_game())
  in_workshop(first, "Play One")
  in_workshop(second, "Play Two")
  set_volley(first, 0, [(93, 100)])
  set_volley(second, 0, [(80, 82)])
  first.click("Hiccup!")
  second.click("Hiccup!")
  wait(9s)
  for tab in [first, second] { expect listed(tab) == [("One", 2), ("Two", 3)] }
}

test "a volley earns nothing if another tab changes or deletes its course while it flies" {
  set_time_limit(120s)
  tab = open_with_courses(["Mine"])
  in_workshop(tab, "Play Mine")
  set_volley(tab, 0, [(80, 82)])
  tab.click("Hiccup!")
  (saved, is_heard) =
    (each(saved_course("Mine", wind: 8), saved_course("Other")), each(true, false))
  tab.store(:local, workshop_key, saved, is_heard: is_heard)
  wait(9s)
  expect tab.count(css(".earned")) == 0 and tab.count(css(".outcome")) == 0
  expect listed(tab).map(row => row.1) == [0]
}

test "the editor's volleys are added to those that another tab has landed meanwhile" {
  set_time_limit(120s)
  (editor, player) = (open_with_courses(["Mine"]), open_game())
  in_workshop(editor, "Edit Mine")
  in_workshop(player, "Play Mine")
  set_volley(editor, 0, [(93, 100)])
  set_volley(player, 5, [(86, 92)])
  for tab in [editor, player] { tab.click("Hiccup!") }
  wait(10s)
  expect has_tries(player, 1)
  editor.click("Done")
  for tab in [editor, player] { expect listed(tab) == [("Mine", 3)] and has_tries(tab, 2) }
}

// Twin Teeth is edited in two tabs, and the second adds an isle, wins and presses Done. This gives
// the first, which is still editing.
fn overtaken_editor() -> BrowserTab {
  (first, second) = (open_game(), open_game())
  build_twin_teeth(first)
  first.click("Done")
  for tab in [first, second] { in_workshop(tab, "Edit Twin Teeth") }
  second.click("Add an isle")
  set_piece(second, "isle 1", [90.0, 60.0])
  expect fire_in_editor(second, 12, [(67, 65), (100, 99)]) == 3
  second.click("Done")
  first
}

fn pieces_and_wind(tab: BrowserTab, name: Str) -> List<Text> {
  in_workshop(tab, "Edit {name}")
  shown = tab.texts(css(".pieces [aria-pressed]")) + [wind_dial(tab)]
  tab.click("Cancel")
  shown
}

const with_isle: List<Text> = ["Tower 1", "Tower 2", "Crag 1", "Isle 1", "3 m/s away"]

test "Done with nothing changed keeps another tab's isle and stars" {
  set_time_limit(300s)
  tab = overtaken_editor()
  tab.click("Done")
  for _ in 0..2 {
    expect heading(tab) == "Twin Teeth" and listed(tab) == [("Twin Teeth", 3)] and has_tries(tab, 1)
    expect tab.is_enabled("Best") and pieces_and_wind(tab, "Twin Teeth") == with_isle
    tab.reload()
  }
}

test "Done with a new name keeps another tab's isle and stars, and counts no volley without it" {
  set_time_limit(300s)
  tab = overtaken_editor()
  tab.type("Name", "Fangs")
  expect fire_in_editor(tab, 12, [(67, 65), (100, 99)]) == 3
  tab.click("Done")
  expect listed(tab) == [("Fangs", 3)] and has_tries(tab, 1)
  expect pieces_and_wind(tab, "Fangs") == with_isle
}

test "if both tabs change the layout, the later Done wins" {
  set_time_limit(300s)
  tab = overtaken_editor()
  tab.type("wind", "0")
  tab.click("Done")
  expect listed(tab) == [("Twin Teeth", 0)] and has_tries(tab, 0)
  expect pieces_and_wind(tab, "Twin Teeth") == ["Tower 1", "Tower 2", "Crag 1", "none"]
}

test "if both tabs make the same change to the layout, the volleys of both count" {
  set_time_limit(120s)
  (first, second) = (make_my_course(), open_game())
  for tab in [first, second] {
    in_workshop(tab, "Edit My course")
    tab.type("wind", "2")
  }

  expect fire_in_editor(second, 0, [(79, 70)]) == 3
  second.click("Done")
  expect fire_in_editor(first, 0, [(79, 69)]) == 0
  first.click("Done")
  expect listed(first) == [("My course", 3)] and has_tries(first, 2)
  expect dials(first) == ["0°", "7.9 m", "69"]
  first.click("Best")
  expect dials(first) == ["0°", "7.9 m", "70"]
}

test "another tab's new name stands, unless this one has renamed the course too" {
  set_time_limit(120s)

  // A name that came by link can have spaces at its ends, and dropping those isn't a renaming.
  (typed, kept) = each((" Mine ", "Theirs"), ("Mine", "Theirs"), ("Ours", "Ours"))
  (first, second) = (open_with_courses([" Mine "]), open_game())
  for tab in [first, second] { in_workshop(tab, "Edit Mine") }
  second.type("Name", "Theirs")
  second.click("Done")
  first.type("Name", typed)
  first.type("wind", "1")
  first.click("Done")
  expect heading(first) == kept and pieces_and_wind(first, kept) == ["Tower 1", "1 m/s away"]
}

test "a course that another tab deletes while it's being edited is added anew" {
  tab = open_with_courses(["Mine"])
  in_workshop(tab, "Play Mine")
  in_workshop(tab, "Edit Mine")
  tab.store(:local, workshop_key, saved_course("Other"))
  tab.click("Done")
  expect heading(tab) == "Mine" and listed(tab) == [("Other", 0), ("Mine", 0)]
}

test "a course that Done adds anew comes last, with no hint and just the editor's volleys" {
  set_time_limit(120s)
  tab = open_game()
  tab.visit(link_to(gift))
  set_volley(tab, 5, [(86, 92)])
  puff_and_skip(tab)
  in_workshop(tab, "New course")
  tab.click("Done")
  expect listed(tab) == [("Gift", 3), ("My course", 0)]
  in_workshop(tab, "Edit Gift")
  delete_course(open_game(), "Gift")
  expect fire_in_editor(tab, 0, [(93, 100)]) == 2
  tab.click("Done")
  expect listed(tab) == [("My course", 0), ("Gift", 2)]
  expect heading(tab) == "Gift" and has_tries(tab, 1) and tab.is_disabled("Hint")
}
