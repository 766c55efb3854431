import test_tabs { css, open_tab, role, wait }
import ./helpers {
  dials, has_tries, is_in_window, open_game, progress_key, puff_and_skip, saved_progress,
  saved_record, set_volley,
}

with test_tabs

test "each dial sets its own puff, and shows its setting" {
  tab = open_tab("/")
  tab.click("Add a puff")
  tab.type("direction", "-3")
  tab.type("puff 2 size", "115")
  tab.click("Raise puff 1 strength")
  tab.click("Lower puff 2 strength")
  expect dials(tab) == ["-3°", "8.4 m", "61", "11.5 m", "59"]
}

test "a dial stops at its ends" {
  tab = open_tab("/")
  tab.type("puff 1 size", "60")
  tab.click("Lower puff 1 size")
  tab.type("puff 1 strength", "100")
  tab.click("Raise puff 1 strength")
  expect dials(tab) == ["5°", "6.0 m", "100"]
}

test "there are from one to three puffs, and the chosen one is removed" {
  tab = open_tab("/")
  expect not tab.is_visible("Remove puff 1")
  tab.click("Add a puff")
  tab.click("Add a puff")
  expect not tab.is_visible("Add a puff")
  tab.type("puff 2 strength", "20")
  tab.type("puff 3 strength", "30")
  tab.click("Remove puff 2")
  expect dials(tab) == ["5°", "8.4 m", "60", "8.4 m", "30"]
  tab.click("Remove puff 1")
  expect tab.value("puff 1 strength") == "30"
}

test "a hint leaves one strength to find, and stops speaking if another dial is moved" {
  tab = open_game()
  tab.click("Level 4")
  tab.click("Hint")
  tab.type("puff 2 strength", "93")
  expect tab.texts(css(".hint")) == ["Now find the strength for puff 2. The other dials are right."]
  puff_and_skip(tab)
  expect tab.is_visible("A perfect fit!")
  tab.click("Lower puff 1 size")
  expect not tab.is_visible(css(".hint"))
}

test "Best sets the dials to the latest volley with the level's best stars, even after a reload" {
  set_time_limit(120s)
  tab = open_game()
  set_volley(tab, 0, [(80, 25)])
  puff_and_skip(tab)
  expect tab.is_disabled("Best")
  for puff in [(80, 82), (93, 100)] {
    set_volley(tab, 0, [puff])
    puff_and_skip(tab)
  }

  tab.reload()
  expect dials(tab) == ["0°", "9.3 m", "100"]
  tab.click("Best")
  expect dials(tab) == ["0°", "8.0 m", "82"]

  set_volley(tab, 5, [(86, 92)])
  puff_and_skip(tab)
  tab.click("Hint")
  tab.click("Best")
  expect dials(tab) == ["5°", "8.6 m", "92"]
  tab.click("Level 2")
  expect tab.is_disabled("Best")
}

test "Best waits for a landing, and neither fires nor counts as a try" {
  tab = open_game()
  tab.click("Level 5")
  set_volley(tab, 0, [(100, 60), (100, 65)])
  tab.click("Hiccup!")
  expect tab.is_disabled("Best")
  tab.click("Skip")
  saved = tab.stored(:local, progress_key)
  tab.click("Remove puff 1")
  tab.click("Best")
  expect dials(tab) == ["0°", "10.0 m", "60", "10.0 m", "65"]
  expect tab.is_disabled("Skip") and tab.stored(:local, progress_key) == saved
}

test "an older save keeps what it had, and has no best volley until its stars are matched" {
  tab = open_game()
  tab.store(:local, progress_key, saved_progress([saved_record(:first_hiccup, 3)]))
  tab.reload()
  expect tab.count(css("#stars-1 .earned")) == 3 and has_tries(tab, 2)
  expect dials(tab) == ["3°", "7.0 m", "10"] and tab.is_disabled("Best")
  for (puff, is_matched) in [((93, 100), false), ((80, 82), true)] {
    set_volley(tab, 0, [puff])
    puff_and_skip(tab)
    expect tab.is_enabled("Best") == is_matched
  }
}

test "Best and Hint fit in their panel on any screen" {
  set_time_limit(120s)
  tab = open_game()
  for (width, height) in [(320, 568), (430, 900), (568, 320), (961, 600), (1150, 700)] {
    tab.resize(width, height)
    expect not tab.overflows_horizontally(css(".aim header"))
  }
}

test "the buttons show whether a volley is in the air, and whether it's slowed" {
  tab = open_game()
  for (pressed, is_flying) in [("Hiccup!", true), ("Skip", false)] {
    tab.click(pressed)
    expect tab.attribute("Hiccup!", "aria-disabled") == "{is_flying}"
    expect tab.is_enabled("Skip") == is_flying
  }

  for is_slow in [true, false] {
    tab.click("Slow")
    expect tab.attribute("Slow", "aria-pressed") == "{is_slow}"
  }
}

test "on a narrow screen, Tab doesn't take the focus under the trigger" {
  tab = open_game()
  tab.resize(390, 660)
  tab.click("Level 10")
  tab.press_in("puff 1 size", "tab")
  expect tab.is_focused("puff 1 strength")
  expect not tab.bounding_box("puff 1 strength").overlaps(tab.bounding_box(css(".trigger")))
}

test "whatever the screen, each dial that the keyboard reaches can be read" {
  set_time_limit(300s)
  (width, height) = each((320, 568), (390, 660), (700, 760), (640, 360), (1280, 500))
  tab = open_game()
  tab.resize(width, height)
  tab.click("Level 10")
  tab.focus("Hint")

  // There are seven dials and three buttons that remove a puff.
  for key in List.filled(10, "tab") + List.filled(10, "shift+tab") {
    tab.press(key)
    box = tab.bounding_box(css(".dial:focus-within, .panel button:focus"))
    expect box.y >= 0.0 and box.y + box.height <= F64(height)
    for cover in [".stage", ".trigger"] { expect not box.overlaps(tab.bounding_box(css(cover))) }
  }
}

test "the keyboard can find out what Hint does before pressing it" {
  tab = open_game()
  tab.press_in("direction", "shift+tab")
  wait(1s)
  expect tab.is_focused("Hint") and tab.texts(role(:tooltip)) == ["Sets every dial but one"]
}

test "on a phone held sideways, the picture stays in view from the last dial to the landing" {
  tab = open_game()
  tab.resize(844, 390)
  tab.click("Level 10")
  tab.click("Raise puff 3 strength")
  expect is_in_window(tab.bounding_box(css("canvas")), 844, 390)
  for button in ["Hiccup!", "Skip"] {
    tab.click(button)
    wait(500ms)
    expect is_in_window(tab.bounding_box(css("canvas")), 844, 390)
  }
}

test "whatever the screen, the whole picture shows beside each dial, and through a flight" {
  set_time_limit(300s)
  (width, height) =
    each((568, 320), (667, 375), (932, 430), (900, 700), (1000, 450), (961, 545), (360, 740))
  tab = open_game()
  tab.resize(width, height)
  tab.click("Level 10")
  var controls: List<Text> = ["Raise direction"]
  for puff in 1..=3 {
    controls.extend(["Raise puff {puff} size", "Raise puff {puff} strength"])
  }

  for control in controls + ["Hiccup!", "Skip"] {
    tab.click(control)
    picture = tab.bounding_box(css("canvas"))
    expect is_in_window(picture, width, height) and picture.width >= 320.0
    expect picture.height >= 180.0 and not picture.overlaps(tab.bounding_box(control))
  }

  expect not tab.overflows_horizontally(css("html"))
}
