import test_tabs { BrowserTab, css, wait }
import ./helpers {
  fire_in_editor, open_game, progress_key, puff_and_skip, saved_progress, saved_record, set_piece,
  set_volley, start_course,
}
import ./rules/levels { Level }

with test_tabs

// A lone ring with spin s and radius r flies s × (s + 1) / 2 × 0.00145 / r meters, and its spin is
// 350 and twice its strength. The first level's tower is at 48 m, and is snug up to 9 m.
test "a lone ring's report gives its fate, its width and its distance" {
  cases = [
    (80, 25, "Came down 18.9 m short Ring 1: 8.0 m wide, at 29.1 m"),
    (80, 75, "Clipped the spire, 2.6 m short Ring 1: 8.0 m wide, at 45.4 m"),
    (80, 82, "On the spire, and snug! Ring 1: 8.0 m wide, at 48.0 m"),
    (93, 100, "On the spire, but 0.3 m loose Ring 1: 9.3 m wide, at 47.2 m"),
    (60, 100, "Came down 25.2 m long Ring 1: 6.0 m wide, at 73.2 m"),
  ]
  tab = open_game()
  for (size, strength, expected) in cases {
    set_volley(tab, 0, [(size, strength)])
    puff_and_skip(tab)
    expect tab.texts(css(".outcome")) == [expected]
  }
}

test "a ring that breaks is told what it met" {
  cases = [
    ("Level 1", -15, (60, 100), "Came in too low for the tower"),
    ("Level 2", 0, (80, 82), "Broke on a rock"),
    ("Level 4", 0, (80, 82), "Too narrow for the spire"),
  ]
  tab = open_game()
  for (level, direction, puff, expected) in cases {
    tab.click(level)
    set_volley(tab, direction, [puff])
    puff_and_skip(tab)
    expect tab.texts(css(".outcome b")) == [expected]
  }
}

test "a ring that clips a spire's foot by a hair isn't said to have hit the tower's side" {
  tab = open_game()
  set_volley(tab, 0, [(60, 60)])
  puff_and_skip(tab)
  expect tab.texts(css(".outcome b")) == ["Clipped the spire, 5.5 m long"]
}

test "a ring that is all but flat as it clips a spire is told how far off it was" {
  tab = open_game()
  set_volley(tab, -5, [(103, 100)])
  puff_and_skip(tab)
  expect tab.texts(css(".outcome b")) == ["Clipped the spire, 5.5 m short"]
}

test "a tailwind carries one ring just clear of a spire's rim, and a weaker ring clips it" {
  tab = start_course()
  set_piece(tab, "tower 1", [47.0, 6.0, 6.0])
  tab.type("wind", "5")
  expect fire_in_editor(tab, 4, [(97, 71)]) == 3
  expect tab.texts(css(".outcome")) == ["On the spire, and snug! Ring 1: 9.7 m wide, at 45.7 m"]
  expect fire_in_editor(tab, 4, [(97, 70)]) == 0
  expect tab.texts(css(".outcome b")) == ["Clipped the spire, 4.8 m short"]
}

test "a headwind carries one ring just clear of a spire's rim, and a stronger ring clips it" {
  tab = start_course()
  set_piece(tab, "tower 1", [28.5, 8.5, 4.0])
  tab.type("wind", "-3")
  expect fire_in_editor(tab, -9, [(115, 91)]) == 2
  expect tab.texts(css(".outcome"))
    == ["On the spire, but 2.5 m loose Ring 1: 11.5 m wide, at 31.7 m"]
  expect fire_in_editor(tab, -9, [(115, 92)]) == 0
  expect tab.texts(css(".outcome b")) == ["Clipped the spire, 5.4 m long"]
}

test "a ring that is blown back onto the dragon's perch breaks on it" {
  tab = open_game()
  tab.click("Level 7")
  tab.click("Remove puff 2")
  set_volley(tab, 20, [(120, 1)])
  puff_and_skip(tab)
  expect tab.texts(css(".outcome b")) == ["Broke on a rock"]
}

test "each ring of a pair has its own report, and their leapfrogs are counted" {
  tab = open_game()
  set_volley(tab, 0, [(80, 70), (80, 70)])
  puff_and_skip(tab)
  expect tab.texts(css(".report p")) == [
    "0 of 1 spire ringed 2 leapfrogs",
    "Came down 13.2 m long Ring 1: 8.1 m wide, at 61.2 m",
    "Came down 7.3 m long Ring 2: 8.4 m wide, at 55.3 m",
  ]
}

test "a win is announced only once the ring has landed, and leads to the next level" {
  tab = open_game()
  set_volley(tab, 0, [(80, 82)])
  tab.click("Hiccup!")
  wait(6s)
  expect tab.texts(css(".report")) == ["In the air…"] and not tab.is_visible("Next level")
  wait(1s)
  expect tab.texts(css(".summary")) == ["1 of 1 spire ringed 0 leapfrogs"]
  expect tab.name_of(css(".victory .stars")) == "3 of 3 stars"
  tab.click("Next level")
  expect tab.texts(css("h2")) == ["2. Over the Crag"] and tab.count(css(".outcome")) == 0
}

test "a loose ring wins two stars, and the banner goes when a dial is moved" {
  tab = open_game()
  set_volley(tab, 0, [(93, 100)])
  puff_and_skip(tab)
  expect tab.count(css(".victory .earned")) == 2
  expect tab.texts(css(".victory h3")) == ["Ringed!"]
  tab.click("Lower puff 1 size")
  expect not tab.is_visible(css(".victory"))
}

test "one spire of two isn't a win" {
  tab = open_game()
  tab.click("Level 5")
  tab.click("Remove puff 2")
  set_volley(tab, 0, [(80, 75)])
  puff_and_skip(tab)
  expect tab.texts(css(".summary b")) == ["1 of 2 spires ringed"]
  expect not tab.is_visible(css(".victory"))
}

test "two rings on one spire count as one, and save one star" {
  tab = open_game()
  tab.click("Level 5")
  set_volley(tab, 0, [(100, 60), (100, 65)])
  puff_and_skip(tab)
  expect tab.count(css(".outcome"), showing: "On the spire") == 2
  expect tab.texts(css(".summary b")) == ["1 of 2 spires ringed"]
  expect tab.count(css(".earned")) == 1 and tab.count(css("#stars-5 .earned")) == 1
}

test "a second press, or a change to the puffs, doesn't disturb a volley in the air" {
  tab = open_game()
  set_volley(tab, 0, [(80, 82)])
  tab.click("Hiccup!")
  tab.click("Add a puff")
  tab.type("puff 1 strength", "1")
  wait(4s)
  tab.press_in("Hiccup!", "enter")
  wait(3s)
  expect tab.texts(css(".outcome b")) == ["On the spire, and snug!"]
}

test "winning the last level alone doesn't cure the hiccups" {
  tab = open_game()
  tab.click("Level 10")
  set_volley(tab, 11, [(84, 51), (66, 91), (88, 99)])
  puff_and_skip(tab)
  expect tab.texts(css(".summary b")) == ["3 of 3 spires ringed"]
  expect tab.texts(css(".victory p")) == ["That was the last level."]
  expect not tab.is_visible("Next level")
}

fn says_cured(tab: BrowserTab) -> Bool { tab.has_text(css(".victory"), "The hiccups are cured!") }

test "as the ten levels are won, only the last win's banner says that the hiccups are cured" {
  set_time_limit(300s)
  tab = open_game()

  // Each level's hint leaves its last puff's strength to find.
  finishes = [
    (1, 92), (1, 97), (2, 100), (2, 93), (2, 99), (2, 28), (2, 92), (3, 84), (3, 100), (3, 99),
  ]
  for index, (puff, strength) in reverse finishes {
    tab.click("Level {index + 1}")
    tab.click("Hint")
    tab.type("puff {puff} strength", "{strength}")
    puff_and_skip(tab)
    expect tab.is_visible("A perfect fit!") and says_cured(tab) == (index == 0)
  }
}

test "a win cures the hiccups just when every other level has two stars or more" {
  set_time_limit(300s)
  tab = open_game()
  set_volley(tab, 0, [(93, 100)])
  for weakest in Level.all[1..] {
    for stars in [1, 2] {
      records =
        Level.all[1..].map(level => saved_record(level, if level == weakest { stars } else { 3 }))
      tab.store(:local, progress_key, saved_progress(records))
      puff_and_skip(tab)
      expect tab.is_visible("Ringed!") and says_cured(tab) == (stars == 2)
    }
  }
}
