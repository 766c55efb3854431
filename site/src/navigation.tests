import test_tabs { css, wait }
import ./helpers {
  dials, direction_dial, has_tries, heading, in_workshop, listed, make_my_course, open_game,
  progress_key, puff_and_skip, set_volley,
}

with test_tabs

test "choosing the level that's open doesn't lose the volley in the air" {
  tab = open_game()
  set_volley(tab, 0, [(80, 82)])
  tab.click("Hiccup!")
  tab.click("Level 1")
  tab.click("Skip")
  expect tab.count(css("#stars-1 .earned")) == 3
}

test "a dial that has been moved outlasts a look at another level" {
  tab = open_game()
  tab.type("puff 1 size", "100")
  tab.click("Level 2")
  tab.click("Level 1")
  expect tab.value("puff 1 size") == "100"
}

test "every level's dials are as they were left, whatever became of its last volley" {
  set_time_limit(120s)
  tab = open_game()
  var left_at = List<List<Text>>()
  for level in 1..=10 {
    tab.click("Level {level}")
    if level % 3 == 0 { puff_and_skip(tab) }
    set_volley(tab, -level, List.filled(1 + level % 3, (100 + level, level)))
    if level % 2 == 0 { tab.click("Hiccup!") }
    left_at.push(dials(tab))
  }

  for index, settings in left_at {
    tab.click("Level {index + 1}")
    expect dials(tab) == settings
  }
}

test "a volley that is left in the air earns nothing on either level" {
  tab = open_game()
  set_volley(tab, 0, [(80, 82)])
  tab.click("Hiccup!")
  wait(1s)
  tab.click("Level 2")
  wait(7s)
  expect tab.count(css(".earned")) == 0 and tab.is_disabled("Skip")
}

test "Cancel or a reload drops a new course, and goes back to what was open" {
  tab = open_game()
  tab.click("Level 2")
  tab.type("direction", "7")
  in_workshop(tab, "New course")
  expect dials(tab) == ["none", "48 m", "14 m", "4 m", "5°", "8.4 m", "60"]
  tab.click("Cancel")
  expect heading(tab) == "2. Over the Crag" and dials(tab) == ["7°", "7.6 m", "85"]
  in_workshop(tab, "New course")
  tab.reload()
  expect heading(tab) == "2. Over the Crag" and listed(tab) == []
}

test "the editor opens with its course's dials, which Cancel puts back and Done keeps" {
  set_time_limit(120s)
  tab = make_my_course()
  tab.type("direction", "9")
  tab.click("Level 2")
  tab.type("direction", "7")
  for (end, name, direction) in [
    ("Cancel", "2. Over the Crag", "7°"), ("Done", "My course", "3°"),
  ] {
    in_workshop(tab, "Edit My course")
    expect direction_dial(tab) == "9°"
    tab.type("direction", "3")
    tab.click(end)
    expect heading(tab) == name and direction_dial(tab) == direction
  }

  tab.click("Level 2")
  expect direction_dial(tab) == "7°"
  in_workshop(tab, "Play My course")
  expect direction_dial(tab) == "3°"
  tab.reload()
  expect heading(tab) == "My course" and direction_dial(tab) == "5°"
}

test "a level's volley doesn't land while editing, and the dials stay with the course" {
  set_time_limit(120s)
  tab = open_game()
  set_volley(tab, 0, [(80, 82)])
  tab.click("Hiccup!")
  in_workshop(tab, "New course")
  wait(8s)
  expect tab.is_visible(css(".goal")) and tab.stored(:local, progress_key) is none
  set_volley(tab, 3, [(70, 10)])
  tab.click("Done")
  expect dials(tab) == ["3°", "7.0 m", "10"] and has_tries(tab, 0)
  tab.click("Level 1")
  expect dials(tab) == ["0°", "8.0 m", "82"]
}
