import test_tabs { css }
import ./helpers {
  delete_course, dials, has_tries, heading, in_workshop, is_in_window, listed, open_game,
  open_with_courses, progress_key, puff_and_skip, saved_progress, saved_record, set_volley,
  workshop_key,
}
import ./rules/levels { Level }

with test_tabs

test "an empty workshop says so" {
  tab = open_game()
  tab.click("Workshop")
  expect tab.has_text(css(".courses"), "You have no courses yet.")
}

test "a course has its own stars, tries, last volley and Best, and a reload reopens it" {
  set_time_limit(120s)
  tab = open_with_courses(["Old", "New"])
  in_workshop(tab, "Play New")
  expect tab.is_disabled("Hint") and tab.is_disabled("Best")
  for puff in [(93, 100), (80, 25)] {
    set_volley(tab, 0, [puff])
    puff_and_skip(tab)
  }

  tab.reload()
  expect heading(tab) == "New" and dials(tab) == ["0°", "8.0 m", "25"]
  expect listed(tab) == [("Old", 0), ("New", 2)] and tab.count(css("hgroup .earned")) == 2
  expect has_tries(tab, 2)
  tab.click("Best")
  expect dials(tab) == ["0°", "9.3 m", "100"]
  for other in ["Play Old", "Level 1"] {
    if other == "Level 1" { tab.click(other) } else { in_workshop(tab, other) }
    expect dials(tab) == ["5°", "8.4 m", "60"] and tab.count(css(".earned")) == 0
    expect has_tries(tab, 0)
  }
}

test "a course's banner never announces the cure, or a next level" {
  tab = open_with_courses(["Mine"])
  tab.store(:local, progress_key, saved_progress(Level.all.map(it => saved_record(it, 3))))
  in_workshop(tab, "Play Mine")
  set_volley(tab, 0, [(80, 82)])
  puff_and_skip(tab)
  expect tab.is_visible("A perfect fit!") and tab.count(css(".victory p")) == 0
  expect not tab.is_visible("Next level")
}

test "deleting asks first, and deleting the open course opens level 1" {
  set_time_limit(120s)
  tab = open_with_courses(["First", "Second", "Third"])
  in_workshop(tab, "Play Second")
  set_volley(tab, 0, [(80, 82)])
  in_workshop(tab, "Delete Second")
  tab.click("Cancel")
  tab.click("Close")
  delete_course(tab, "First")
  expect listed(tab) == [("Second", 0), ("Third", 0)] and heading(tab) == "Second"
  delete_course(tab, "Second")
  expect heading(tab) == "1. First Hiccup" and dials(tab) == ["5°", "8.4 m", "60"]
  tab.reload()
  expect heading(tab) == "1. First Hiccup" and listed(tab) == [("Third", 0)]
}

test "a damaged course costs neither another course nor a level its stars or best volley" {
  set_time_limit(120s)
  tab = open_with_courses(["One", "Two"])
  for (place, puff) in [("", (80, 82)), ("Play One", (80, 83)), ("Play Two", (93, 100))] {
    if place != "" { in_workshop(tab, place) }
    set_volley(tab, 0, [puff])
    puff_and_skip(tab)
  }

  saved = tab.stored(:local, workshop_key) else panic("the wins were saved")
  tab.store(:local, workshop_key, saved.replace(`"name":"One"`, `"name":{"One`))
  for _ in 0..2 {
    tab.reload()
    expect listed(tab) == [("Two", 2)] and tab.count(css("#stars-1 .earned")) == 3
    tab.click("Level 1")
    tab.click("Hint")
    tab.click("Best")
    expect dials(tab) == ["0°", "8.0 m", "82"]
    in_workshop(tab, "Play Two")
    tab.click("Best")
    expect dials(tab) == ["0°", "9.3 m", "100"]
    set_volley(tab, 0, [(80, 25)])
    puff_and_skip(tab)
  }
}

test "the longest name leaves the trigger in view on a phone, and fits in the list" {
  set_time_limit(120s)
  (width, height) = each((320, 568), (568, 320))
  name = "W".repeat(30)
  tab = open_with_courses([name])
  tab.resize(width, height)
  in_workshop(tab, "Play {name}")
  expect is_in_window(tab.bounding_box("Hiccup!"), width, height)
  tab.click("Workshop")
  for part in ["html", ".courses"] { expect not tab.overflows_horizontally(css(part)) }
}
