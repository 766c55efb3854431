// Firing while a course is being edited.
import test_tabs { BrowserTab, css, wait }
import ./helpers {
  all_saved, build_twin_teeth, in_workshop, is_in_window, listed, open_game, open_with_courses,
  puff_and_skip, set_volley,
}

with test_tabs

fn start_course() -> BrowserTab {
  tab = open_game()
  in_workshop(tab, "New course")
  tab
}

// Fires a volley, and gives the stars that the report shows.
fn fire(tab: BrowserTab, direction: Int, puffs: [(Int, Int)]) -> Int {
  set_volley(tab, direction, puffs)
  puff_and_skip(tab)
  expect tab.count(css(".report .stars")) == 1
  tab.count(css(".report .earned"))
}

// The forecast's promise counts the tries, up to three.
fn has_tries(tab: BrowserTab, tries: Int) -> Bool {
  tab.has_text(
    css(".foresight"),
    ["3 more volleys", "2 more volleys", "1 more volley,", "now foresees"][tries],
  )
}

test "a volley ends in the editor as it does in play, where the report has no stars" {
  set_time_limit(300s)
  tab = open_game()
  build_twin_teeth(tab)
  (strength, stars) = each((99, 3), (50, 1))
  expect fire(tab, 12, [(67, 65), (100, strength)]) == stars
  in_editor = tab.texts(css(".report :is(b, small)"))
  tab.click("Done")
  expect tab.is_visible(css(".goal")) and not tab.is_visible(css(".victory"))
  puff_and_skip(tab)
  expect tab.texts(css(".report :is(b, small)")) == in_editor and in_editor.size == 6
  expect tab.count(css(".report .stars")) == 0
}

test "nothing is saved before Done, whichever level or course is open" {
  set_time_limit(120s)
  tab = open_with_courses(["Mine"])
  if each(false, true) { in_workshop(tab, "Play Mine") }
  before = all_saved(tab)
  in_workshop(tab, each("New course", "Edit Mine"))
  expect fire(tab, 5, [(86, 92)]) == 3
  expect all_saved(tab) == before and tab.is_disabled("Best") and tab.is_disabled("Hint")
  tab.click("Cancel")
  expect all_saved(tab) == before and tab.is_visible(css(".goal"))
}

test "the keys work in the editor, but not while a name is typed" {
  set_time_limit(120s)
  tab = start_course()
  tab.type("Name", "")
  for key in ["shift+h", "u", "s", "k", "space", "shift+h", "i", "l", "l", "s", "space", "h", "s"] {
    tab.press_in("Name", key)
    expect tab.is_disabled("Skip") and tab.attribute("Slow", "aria-pressed") == "false"
  }

  expect tab.value("Name") == "Husk Hills hs"
  tab.press_in("direction", "h")
  tab.press_in("Name", "k")
  expect tab.is_visible("In the air…")
  tab.press_in("direction", "s")
  tab.press("k")
  expect tab.attribute("Slow", "aria-pressed") == "true" and tab.count(css(".outcome")) == 1
}

test "a volley that's in the air at Done or Cancel never lands" {
  set_time_limit(120s)
  (start, end) = each(("New course", "Done"), ("Edit Mine", "Done"), ("Edit Mine", "Cancel"))
  tab = open_with_courses(["Mine"])
  in_workshop(tab, "Play Mine")
  in_workshop(tab, start)
  set_volley(tab, 5, [(86, 92)])
  tab.press("h")
  wait(1s)
  expect tab.is_visible("In the air…")
  tab.click(end)
  wait(10s)
  expect listed(tab).all(row => row.1 == 0) and has_tries(tab, 0) and tab.is_visible(css(".goal"))
}

test "a volley is abandoned if the layout changes under it, even if it's changed back" {
  set_time_limit(120s)
  (dial, other, same) = each(("wind", "1", "0"), ("tower 1 distance", "97", "96"))
  tab = start_course()
  set_volley(tab, 5, [(86, 92)])
  tab.click("Hiccup!")
  for setting in [other, same] {
    tab.type(dial, setting)
    expect tab.is_visible(css(".goal")) and tab.is_disabled("Skip")
  }

  wait(10s)
  tab.click("Done")
  expect listed(tab) == [("My course", 0)] and has_tries(tab, 0)
}

test "on a phone, the picture and the buttons stay in view from the first dial to the last" {
  set_time_limit(300s)
  (width, height) = each((320, 568), (360, 740), (568, 320), (844, 390))
  tab = start_course()
  tab.resize(width, height)
  _ = fire(tab, 5, [(86, 92), (86, 92), (86, 92)])
  for dial in ["wind", "tower 1 width", "direction", "puff 3 strength", "tower 1 distance"] {
    tab.focus(dial)
    for part in [css("canvas"), css(".report"), "Hiccup!", "Slow", "Skip", "Done", "Cancel"] {
      box = tab.bounding_box(part)
      expect is_in_window(box, width, height) and not box.overlaps(tab.bounding_box(dial))
    }
  }

  for part in [css("html"), "Hiccup!", "Cancel"] { expect not tab.overflows_horizontally(part) }
}
