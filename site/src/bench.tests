// Firing while a course is being edited.
import test_tabs { BrowserTab, css, open_tab, wait }
import ./helpers {
  all_saved, build_twin_teeth, dials, fire_in_editor, has_tries, heading, in_workshop, is_in_window,
  listed, open_game, open_with_courses, puff_and_skip, saved_course, set_volley, start_course,
  twin_teeth_picture, win_twin_teeth, workshop_key,
}

with test_tabs

test "a volley ends in the editor as it does in play, where the report has no stars" {
  set_time_limit(300s)
  tab = open_game()
  build_twin_teeth(tab)
  (strength, stars) = each((99, 3), (50, 1))
  expect fire_in_editor(tab, 12, [(67, 65), (100, strength)]) == stars
  in_editor = tab.texts(css(".report :is(b, small)"))
  tab.click("Done")
  expect tab.is_visible(css(".goal")) and not tab.is_visible(css(".victory"))
  puff_and_skip(tab)
  expect tab.texts(css(".report :is(b, small)")) == in_editor and in_editor.size == 6
  expect tab.count(css(".report .stars")) == 0
}

test "a ring that only just clears a spire's rim in a wind is snug, in the editor and in play" {
  set_time_limit(120s)
  tab = start_course()
  tab.type("wind", "2")
  expect fire_in_editor(tab, 0, [(79, 69)]) == 0
    and tab.has_text(css(".outcome"), "Clipped the spire")
  expect fire_in_editor(tab, 0, [(79, 70)]) == 3 and tab.has_text(css(".outcome"), "snug")
  tab.click("Done")
  puff_and_skip(tab)
  expect tab.has_text(css(".outcome"), "snug") and tab.count(css(".victory .earned")) == 3
}

test "nothing is saved before Done, whichever level or course is open" {
  set_time_limit(120s)
  tab = open_with_courses(["Mine"])
  if each(false, true) { in_workshop(tab, "Play Mine") }
  before = all_saved(tab)
  in_workshop(tab, each("New course", "Edit Mine"))
  expect fire_in_editor(tab, 5, [(86, 92)]) == 3
  expect all_saved(tab) == before and tab.is_disabled("Best") and tab.is_disabled("Hint")
  tab.click("Cancel")
  expect all_saved(tab) == before and tab.is_visible(css(".goal"))
}

test "the keys work in the editor, but not while a name is typed" {
  set_time_limit(120s)
  tab = start_course()
  tab.type("Name", "")
  for key in ["shift+h", "u", "s", "k", "space", "shift+h", "i", "l", "l", "s", "space", "h", "s"] {
    tab.press_in("Name", key)
    expect tab.is_disabled("Skip") and tab.attribute("Slow", "aria-pressed") == "false"
  }

  expect tab.value("Name") == "Husk Hills hs"
  tab.press_in("direction", "h")
  tab.press_in("Name", "k")
  expect tab.is_visible("In the air…")
  tab.press_in("direction", "s")
  tab.press("k")
  expect tab.attribute("Slow", "aria-pressed") == "true" and tab.count(css(".outcome")) == 1
}

test "a volley that's in the air at Done or Cancel never lands" {
  set_time_limit(120s)
  (start, end) = each(("New course", "Done"), ("Edit Mine", "Done"), ("Edit Mine", "Cancel"))
  tab = open_with_courses(["Mine"])
  in_workshop(tab, "Play Mine")
  in_workshop(tab, start)
  set_volley(tab, 5, [(86, 92)])
  tab.press("h")
  wait(1s)
  expect tab.is_visible("In the air…")
  tab.click(end)
  wait(10s)
  expect listed(tab).all(row => row.1 == 0) and has_tries(tab, 0) and tab.is_visible(css(".goal"))
}

test "a volley is abandoned if the layout changes under it, even if it's changed back" {
  set_time_limit(120s)
  (dial, other, same) = each(("wind", "1", "0"), ("tower 1 distance", "97", "96"))
  tab = start_course()
  set_volley(tab, 5, [(86, 92)])
  tab.click("Hiccup!")
  for setting in [other, same] {
    tab.type(dial, setting)
    expect tab.is_visible(css(".goal")) and tab.is_disabled("Skip")
  }

  wait(10s)
  tab.click("Done")
  expect listed(tab) == [("My course", 0)] and has_tries(tab, 0)
}

test "on a phone, the picture and the buttons stay in view from the first dial to the last" {
  set_time_limit(300s)
  (width, height) = each((320, 568), (360, 740), (568, 320), (844, 390))
  tab = start_course()
  tab.resize(width, height)
  _ = fire_in_editor(tab, 5, [(86, 92), (86, 92), (86, 92)])
  for dial in ["wind", "tower 1 width", "direction", "puff 3 strength", "tower 1 distance"] {
    tab.focus(dial)
    for part in [css("canvas"), css(".report"), "Hiccup!", "Slow", "Skip", "Done", "Cancel"] {
      box = tab.bounding_box(part)
      expect is_in_window(box, width, height) and not box.overlaps(tab.bounding_box(dial))
    }
  }

  for part in [css("html"), "Hiccup!", "Cancel"] { expect not tab.overflows_horizontally(part) }
}

fn expect_level_1_unplayed(tab: BrowserTab) {
  tab.click("Level 1")
  expect tab.count(css(".earned")) == 0 and has_tries(tab, 0)
}

test "a win in the editor can be shared after Done, and counts once" {
  set_time_limit(120s)
  tab = start_course()
  expect fire_in_editor(tab, 0, [(93, 100)]) == 2
  expect tab.texts(css(".outcome b")) == ["On the spire, but 0.3 m loose"]
  expect not tab.is_visible(css(".victory")) and not tab.is_visible("Share")
  wait(5s)
  tab.click("Done")
  expect listed(tab) == [("My course", 2)] and has_tries(tab, 1)
  expect tab.is_enabled("Share") and tab.is_enabled("Best")
  in_workshop(tab, "Edit My course")
  tab.click("Done")
  tab.reload()
  expect listed(tab) == [("My course", 2)] and has_tries(tab, 1)
  expect_level_1_unplayed(tab)
}

test "three volleys give Twin Teeth its stars, tries, dials and link, on any screen" {
  set_time_limit(300s)
  (width, height) = each((1280, 800), (360, 740), (844, 390))
  tab = open_game()
  tab.resize(width, height)
  build_twin_teeth(tab)
  for (first, last, stars) in [(65, 99, 3), (65, 50, 1), (1, 1, 0)] {
    expect fire_in_editor(tab, 12, [(67, first), (100, last)]) == stars
  }

  tab.click("Done")
  tab.reload()
  expect listed(tab) == [("Twin Teeth", 3)] and has_tries(tab, 3)
  expect dials(tab) == ["12°", "6.7 m", "1", "10.0 m", "1"]
  tab.click("Best")
  expect dials(tab) == ["12°", "6.7 m", "65", "10.0 m", "99"]
  tab.click("Share")
  friend = open_tab("/#{tab.value("Link").cut('#').1 else ""}", browser: "friend")
  expect heading(friend) == "Twin Teeth" and friend.name_of(css("canvas")) == twin_teeth_picture
}

test "Cancel or a reload drops the editor's volleys, and the next course doesn't get them" {
  set_time_limit(120s)
  tab = start_course()
  expect fire_in_editor(tab, 5, [(86, 92)]) == 3
  if each(true, false) { tab.click("Cancel") } else { tab.reload() }
  expect listed(tab) == []
  expect_level_1_unplayed(tab)
  in_workshop(tab, "New course")
  tab.click("Done")
  expect listed(tab) == [("My course", 0)] and has_tries(tab, 0)
}

test "a worse volley in the editor adds a try at Done, and none at Cancel" {
  set_time_limit(300s)
  (end, name, tries) = each(("Done", "Fangs", 2), ("Cancel", "Twin Teeth", 1))
  tab = open_game()
  win_twin_teeth(tab)
  in_workshop(tab, "Edit Twin Teeth")
  tab.type("Name", "Fangs")
  expect fire_in_editor(tab, 12, [(67, 65), (100, 50)]) == 1
  tab.click(end)
  expect listed(tab) == [(name, 3)] and has_tries(tab, tries)
  tab.click("Best")
  expect tab.value("puff 2 strength") == "99"
}

test "a new layout has just the volleys that were flown at it" {
  set_time_limit(300s)
  tab = open_game()
  win_twin_teeth(tab)
  in_workshop(tab, "Edit Twin Teeth")
  if each(false, true) { expect fire_in_editor(tab, 12, [(67, 65), (100, 99)]) == 3 }
  tab.type("wind", "0")
  tab.click("Remove puff 2")
  expect fire_in_editor(tab, 12, [(85, 92)]) == 1
  expect tab.texts(css(".outcome")) == ["On the spire, and snug! Ring 1: 8.5 m wide, at 47.7 m"]
  tab.type("direction", "0")
  tab.click("Done")
  expect listed(tab) == [("Twin Teeth", 1)] and has_tries(tab, 1) and tab.is_disabled("Share")
  expect dials(tab) == ["0°", "8.5 m", "92"]
  tab.click("Best")
  expect dials(tab) == ["12°", "8.5 m", "92"]
}

test "a win counts if its layout is put back, and not if it's left changed" {
  set_time_limit(120s)
  (distance, stars, tries) = each(("96", 3, 1), ("97", 0, 0))
  tab = start_course()
  set_volley(tab, 5, [(86, 92)])
  tab.click("Hiccup!")

  // None of these changes the layout.
  tab.type("Name", "Mine")
  tab.click("Tower 1")
  tab.type("puff 1 strength", "1")
  wait(10s)
  expect tab.count(css(".report .earned")) == 3
  for setting in ["120", distance] { tab.type("tower 1 distance", setting) }
  tab.click("Done")
  expect listed(tab) == [("Mine", stars)] and has_tries(tab, tries)
}

test "a Done that's refused keeps the volleys for the next, which counts them once" {
  set_time_limit(120s)
  tab = start_course()
  expect fire_in_editor(tab, 5, [(86, 92)]) == 3
  tab.store(:local, workshop_key, List.filled_by(20, i => saved_course("Course {i}")).join(""))
  tab.click("Done")
  expect tab.has_text(css(".toast"), "The workshop is full")
  tab.store(:local, workshop_key, "")
  wait(10s)
  tab.click("Done")
  expect listed(tab) == [("My course", 3)] and has_tries(tab, 1)
}
