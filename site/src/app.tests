import test_tabs { css, open_tab, role, wait }
import ./helpers { dials, open_game, puff_and_skip, set_volley }

with test_tabs

test "README.md's example wins level 1" {
  tab = open_game()
  expect tab.name_of(css("canvas")) == "A dragon faces a spire at 48 m that fits 5.1–9 m"
  puff_and_skip(tab)
  expect tab.texts(css(".outcome b")) == ["Came down 9.9 m short"]
  tab.type("puff 1 size", "86")
  tab.type("puff 1 strength", "92")
  expect dials(tab) == ["5°", "8.6 m", "92"]
  puff_and_skip(tab)
  expect tab.texts(css(".outcome b")) == ["On the spire, and snug!"]
  expect tab.count(css(".victory .earned")) == 3
}

test "any level can be opened" {
  tab = open_tab("/")
  expect tab.texts(css("h2")) == ["1. First Hiccup"]
  tab.click("Level 10")
  expect tab.texts(css("h2")) == ["10. Three Crowns"]
  expect tab.name_of(css(".levels [aria-current=true]")) == "Level 10"
  expect tab.texts(css("hgroup p")) == ["Three spires, three hiccups, and not a ring to spare."]
  expect dials(tab) == ["8°", "9.0 m", "80", "9.0 m", "80", "9.0 m", "80"]
}

test "a flight waits while its tab is hidden" {
  tab = open_game()
  tab.click("Hiccup!")
  tab.hide()
  wait(1m)
  tab.show()
  wait(1s)
  expect tab.texts(css(".report")) == ["In the air…"]
}

test "the help says which of two spires scores" {
  tab = open_game()
  tab.click("Help")
  expect tab.has_text(
    css(".help"),
    "the one whose foot it reaches first. If it's at both, it scores on the nearer",
  )
}

test "the shortcuts work from a dial, but not behind the help" {
  tab = open_game()
  tab.click("Help")
  tab.press("h")
  tab.click("Back to the game")
  expect tab.is_disabled("Skip")

  tab.press_in("puff 1 strength", "h")
  expect tab.is_visible("In the air…")
  tab.press("s")
  tab.press("k")
  expect tab.attribute("Slow", "aria-pressed") == "true" and tab.count(css(".outcome")) == 1
  tab.press("?")
  expect tab.is_visible("How to play")
}

test "holding S switches Slow once" {
  tab = open_game()
  tab.key_down("s")
  for _ in 0..3 {
    tab.key_repeat("s")
    expect tab.attribute("Slow", "aria-pressed") == "true"
  }

  tab.key_up("s")
  expect tab.attribute("Slow", "aria-pressed") == "true"
  tab.press("s")
  expect tab.attribute("Slow", "aria-pressed") == "false"
}

test "a shortcut that's held acts once, even after a volley has landed" {
  set_time_limit(120s)
  key = commands[each(0..commands.size)].keys
  tab = open_game()
  tab.key_down(key)
  wait(9s)
  before = tab.screen()
  tab.key_repeat(key)
  expect tab.screen() == before
}

test "nothing is told only to a mouse" {
  tab = open_game()
  set_volley(tab, 0, [(80, 82)])
  puff_and_skip(tab)
  tab.press_in("Level 2", "tab")
  wait(1s)
  shown = tab.texts(role(:tooltip))
  tab.click("Help")

  // A browser doesn't show a title for the element that has the focus.
  expect tab.count(css("body [title]")) == 0
  expect shown == ["Out of Reach"]
}

test "nothing that a person does at random breaks the page" {
  set_time_limit(120s)
  open_game().run_random_steps(40)
}

test "the page fits a phone, and a level can be won there" {
  tab = open_game()
  tab.resize(360, 740)
  set_volley(tab, 0, [(80, 82)])
  puff_and_skip(tab)
  expect not tab.overflows_horizontally(css("html"))
  tab.click("Next level")
  expect tab.texts(css("h2")) == ["2. Over the Crag"]
}
