import test_tabs { BrowserTab, TestColor, css, open_tab, wait }
import ./helpers {
  color_of, has_tries, in_workshop, open_game, open_on_touch_screen, piece_dials, pixel_of,
  puff_and_skip, set_piece, set_volley, start_course,
}

with test_tabs

fn point_at(tab: BrowserTab, x: F64, y: F64) {
  (column, row) = pixel_of(tab, x, y)
  tab.point_at(css("canvas"), column, row)
}

test "dragging across the sky aims the dragon, as far as its neck allows" {
  tab = open_tab("/")
  wait(50ms)

  // The mouth is 32 m up, and the tangent of 10 degrees is 0.176.
  point_at(tab, 50.0, 40.8)
  tab.pointer_down()
  expect tab.value("direction") == "10"
  point_at(tab, 20.0, 2.0)
  expect tab.value("direction") == "-15"
  tab.pointer_up()
  point_at(tab, 50.0, 32.0)
  expect tab.value("direction") == "-15"
}

test "a right click doesn't aim" {
  tab = open_game()
  point_at(tab, 50.0, 40.8)
  tab.right_click(css("canvas"))
  expect tab.value("direction") == "5"
}

test "a touch that is interrupted stops aiming" {
  tab = open_tab("/")
  wait(50ms)
  (column, row) = pixel_of(tab, 60.0, 32.0)
  tab.finger_down(css("canvas"), column, row)
  tab.cancel_touch()
  point_at(tab, 50.0, 45.0)
  expect tab.value("direction") == "0"
}

fn is_golden(color: TestColor) -> Bool {
  color.r > 170 and color.g > 140 and color.r > color.b + 30
}

fn is_minty(color: TestColor) -> Bool { color.g > 170 and color.g > color.r + 30 }

fn is_pink(color: TestColor) -> Bool { color.r > 220 and color.b > 200 and color.g < 190 }

test "a ring is drawn where it has flown to, at full speed or in slow motion" {
  tab = open_game()
  set_volley(tab, 0, [(80, 75)])
  is_slow = each(false, true)
  if is_slow { tab.click("Slow") }
  tab.click("Hiccup!")
  wait(if is_slow { 5s } else { 1.5s })

  // The spins from 500 down to 351 add up to 63,825, which carries a ring of radius 4 by 23.1 m.
  expect is_golden(color_of(tab, 23.1, 36.0)) and is_golden(color_of(tab, 23.1, 28.0))
  expect not is_golden(color_of(tab, 23.1, 38.0)) and not is_golden(color_of(tab, 27.0, 36.0))
}

test "three rings are drawn whole, at the sizes that they've pulled each other to" {
  tab = open_game()
  set_volley(tab, 0, [(80, 70), (80, 70), (80, 70)])
  tab.click("Hiccup!")
  wait(2.5s)

  // Each left the mouth with a radius of 4 m. They now have 3.9, 5.5 and 2.
  expect is_golden(color_of(tab, 36.5, 35.9))
  expect is_minty(color_of(tab, 41.9, 37.5)) and not is_minty(color_of(tab, 41.9, 36.0))
  expect is_pink(color_of(tab, 33.7, 34.0)) and not is_pink(color_of(tab, 33.7, 36.0))

  // These are the first ring's far and near sides.
  expect is_golden(color_of(tab, 35.3, 32.0)) and is_golden(color_of(tab, 37.7, 32.0))
}

test "a tower stays dark until its own ring has landed" {
  tab = open_game()
  tab.click("Level 5")
  set_volley(tab, 0, [(100, 60), (100, 65)])
  tab.click("Hiccup!")
  wait(500ms)
  expect not is_golden(color_of(tab, 45.0, 9.0))
  tab.click("Skip")
  wait(500ms)
  expect is_golden(color_of(tab, 45.0, 9.0)) and not is_golden(color_of(tab, 64.0, 14.0))
}

test "a rock is drawn out to the outline that breaks rings, and no farther" {
  // The isle is at 52 m. Its radius is 11.6 m at a height of 48, and 6.2 m at a height of 40.
  inside = [(41.0, 48.0), (63.0, 48.0), (46.4, 40.0), (57.6, 40.0)]
  outside = [(39.8, 48.0), (64.2, 48.0), (45.2, 40.0), (58.8, 40.0)]
  (places, is_rock) = each((inside, true), (outside, false))
  tab = open_game()
  open_sky = places.map(((x, y)) => color_of(tab, x, y))
  tab.click("Level 8")
  wait(250ms)
  for i, (x, y) in places {
    (now, was) = (color_of(tab, x, y), open_sky[i])
    change = (now.r - was.r).abs() + (now.g - was.g).abs() + (now.b - was.b).abs()
    expect (change > 10) == is_rock
  }
}

test "each ring rests on its own spire, and lights its windows" {
  tab = open_game()
  tab.click("Level 5")
  set_volley(tab, 3, [(67, 65), (100, 99)])
  wait(250ms)
  expect not is_golden(color_of(tab, 45.0, 9.0)) and not is_golden(color_of(tab, 64.0, 14.0))
  puff_and_skip(tab)
  wait(3s)
  expect is_golden(color_of(tab, 45.0, 9.0)) and is_golden(color_of(tab, 64.0, 14.0))

  // The near side of each ring passes just in front of its tower's eaves.
  expect is_golden(color_of(tab, 45.0, 11.7)) and is_minty(color_of(tab, 64.0, 16.7))
}

test "the picture is described by its spires" {
  tab = open_game()
  tab.click("Level 5")
  expect tab.name_of(css("canvas"))
    == "A dragon faces a spire at 45 m that fits 6.1–10 m, and a spire at 64 m that fits 5.1–9 m"
  tab.click("Level 6")
  expect tab.name_of(css("canvas")) == "A dragon faces a spire at 55 m that fits 2.6–5.6 m"
}

test "a cross is left where a ring came down" {
  tab = open_game()
  set_volley(tab, 0, [(80, 25)])
  puff_and_skip(tab)
  wait(2s)
  expect is_golden(color_of(tab, 29.1, 0.45)) and not is_golden(color_of(tab, 31.0, 0.45))
}

test "a ring that breaks comes apart, and leaves a cross that wasn't there before" {
  tab = open_game()
  set_volley(tab, 0, [(80, 75)])
  tab.click("Hiccup!")
  wait(250ms)
  expect not is_golden(color_of(tab, 48.9, 18.9))

  // The ring breaks 6.2 seconds in, with its near edge at 41.4 m. Its far edge has met the spire.
  wait(6s)
  expect is_golden(color_of(tab, 41.4, 19.0))
  wait(2s)
  expect is_golden(color_of(tab, 48.9, 18.9)) and not is_golden(color_of(tab, 41.4, 19.0))
  expect not is_golden(color_of(tab, 45.4, 19.0))
}

test "a ring that breaks on the gorge leaves its cross on a wall, and not on the spire" {
  set_time_limit(120s)
  is_forecast = each(false, true)
  tab = open_game()
  tab.click("Level 6")
  if is_forecast {
    set_volley(tab, 5, [(80, 1), (80, 1)])
    for _ in 0..3 { puff_and_skip(tab) }
    set_volley(tab, 5, [(80, 70), (80, 70)])
  } else {
    puff_and_skip(tab)
    expect tab.texts(css(".outcome.ring-2")) == ["Broke on a rock Ring 2: 8.4 m wide, at 55.1 m"]
  }

  // The ring's edges are at 50.9 and 59.3 m, and the walls are 18 m tall.
  wait(2s)
  expect is_minty(color_of(tab, 50.9, 18.0)) or is_minty(color_of(tab, 59.3, 18.0))
  expect not is_minty(color_of(tab, 55.6, 18.0))
}

// Whether the forecast traces the top of a level, 8 m ring at `x`. The line is thin and pale.
fn is_traced(tab: BrowserTab, x: F64) -> Bool {
  [35.9, 36.0, 36.1].any(y => color_of(tab, x, y).g > 130)
}

test "the forecast grows with each try, and is hidden during a flight" {
  tab = open_game()
  set_volley(tab, 0, [(80, 75)])

  // This is how far the ring flies in 1.6, 2.6 and 3.8 seconds.
  for reach in [24.4, 34.9, 42.8] {
    wait(250ms)
    expect is_traced(tab, reach - 2.0) and not is_traced(tab, reach + 2.0)
    tab.click("Hiccup!")
    wait(250ms)
    expect not is_traced(tab, reach - 2.0)
    tab.click("Skip")
  }
}

test "the landing is foreseen after three volleys, and follows the dials" {
  set_time_limit(120s)
  tab = open_game()
  set_volley(tab, 0, [(60, 1)])
  for tries in 0..3 {
    expect has_tries(tab, tries)
    puff_and_skip(tab)

    // This ring stalls at 45.4 m. Its far edge breaks on the spire 19 m up, which is marked by a
    // cross.
    set_volley(tab, 0, [(80, 75)])
    wait(250ms)
    expect is_golden(color_of(tab, 48.9, 18.9)) == (tries == 2)
    set_volley(tab, 0, [(60, 1)])
  }

  tab.click("Level 2")
  expect has_tries(tab, 0)
}

// The colors along a line of text that starts at `x`, and is 3 m long.
fn ink_at(tab: BrowserTab, x: F64, y: F64) -> List<TestColor> {
  (column, row) = pixel_of(tab, x, y)
  List.filled_by(25, step => tab.color_at(css("canvas"), column + F64(step), row))
}

test "the widths of two rings on one spire are painted one above the other" {
  set_time_limit(120s)
  tab = open_game()
  tab.click("Level 8")
  for _ in 0..3 { puff_and_skip(tab) }
  tab.click("Hint")
  tab.type("puff 3 strength", "80")
  wait(2s)
  (lower, upper) = (ink_at(tab, 59.0, 10.1), ink_at(tab, 59.0, 11.8))
  expect not lower.any(is_minty) and upper.any(is_minty)

  // The sky is golden here too, so the lower one is known by its dark edge.
  expect lower.any(color => color.r < 90) and lower.any(is_golden)
}

// Which tower's tie this is the color of: the nearest's is blue, then orange, and then green.
fn tie_of(color: TestColor) -> Int? {
  if color.b > 200 and color.b > color.r + 70 { return 0 }
  if color.r > 200 and color.r > color.g + 70 { return 1 }
  if color.g > 200 and color.g > color.b + 90 { 2 } else { none }
}

test "close towers are each tied to their own widths, in the editor and in play" {
  set_time_limit(300s)

  // Each screen is given with the middle of its farthest label, in meters.
  (width, height, in_editor, in_play) =
    each((1280, 800, 71.2, 68.1), (844, 390, 68.1, 68.1), (360, 740, 75.5, 75.5))
  tab = open_game()
  tab.resize(width, height)
  in_workshop(tab, "New course")
  for i, lengths in [[56.0, 14.0, 1.5], [64.0, 14.0, 8.0]] {
    tab.click("Add a tower")
    set_piece(tab, "tower {i + 2}", lengths)
  }

  for label_x in [in_editor, in_play] {
    wait(500ms)
    for i, x in [48.0, 56.0, 64.0] { expect tie_of(color_of(tab, x, 14.0)) == i }

    // Halfway down, the widest tower's line is halfway to its label.
    (column, row) = pixel_of(tab, (64.0 + label_x) / 2.0, 6.7)
    expect [-1.0, 0.0, 1.0].any(
      aside => tie_of(tab.color_at(css("canvas"), column + aside, row)) == 2
    )
    if tab.is_visible("Done") { tab.click("Done") }
  }
}

test "two close towers get bands in the order that they stand, and a far one gets none" {
  set_time_limit(120s)
  tab = start_course()
  tab.resize(1280, 800)
  set_piece(tab, "tower 1", [80.0, 14.0, 4.0])
  for i, distance in [49.5, 46.5] {
    tab.click("Add a tower")
    set_piece(tab, "tower {i + 2}", [distance, 14.0, 1.5])
  }

  tab.click("Done")
  wait(500ms)
  expect [46.5, 49.5, 80.0].map(x => tie_of(color_of(tab, x, 14.0))) == [0, 1, none]
}

test "a phone's picture follows the rings, and then goes back to the dragon" {
  tab = open_game()
  tab.resize(390, 800)
  set_volley(tab, 0, [(60, 100)])
  tab.click("Hiccup!")
  wait(4s)

  // This is the dragon's green shoulder, when the whole level is in view.
  expect not is_minty(color_of(tab, -14.0, 25.0))
  tab.click("Skip")
  wait(3s)
  expect is_minty(color_of(tab, -14.0, 25.0))
}

// Counts the pale shafts along a row of pixels that's just above the meadow.
fn towers_in_view(tab: BrowserTab) -> Int {
  width = tab.bounding_box(css("canvas")).width.to_int_clamped(0, 2000)
  (_, row) = pixel_of(tab, 0.0, 2.0)
  var towers = 0, was_pale = false
  for column in 0..width by 3 {
    is_pale = tab.color_at(css("canvas"), F64(column), row).r > 170
    if is_pale and not was_pale { towers += 1 }
    was_pale = is_pale
  }

  towers
}

test "a sideways picture keeps the farthest tower in view, however short the flight" {
  set_time_limit(120s)
  (width, height) = each((568, 320), (844, 390), (700, 600))
  tab = open_game()
  tab.resize(width, height)
  tab.click("Level 9")
  tab.click("Remove puff 2")
  set_volley(tab, 20, [(120, 1)])
  tab.click("Hiccup!")
  wait(2s)
  expect towers_in_view(tab) == 1
}

fn drag_across(tab: BrowserTab, from: (F64, F64), to: (F64, F64)) {
  point_at(tab, from.0, from.1)
  tab.pointer_down()
  point_at(tab, to.0, to.1)
  tab.pointer_up()
}

test "while editing, a drag moves the piece that it starts on, or else aims" {
  set_time_limit(120s)
  tab = open_game()
  tab.click("Level 8")
  wait(250ms)
  drag_across(tab, (52.0, 45.0), (50.0, 40.8))
  expect tab.value("direction") == "10"
  in_workshop(tab, "Copy “The Floating Isle”")
  wait(250ms)
  drag_across(tab, (75.5, 4.0), (80.0, 10.1))
  expect tab.texts(css(".piece :is(h3, b)")) == ["Tower 2", "79.5 m", "15 m", "3 m"]
  drag_across(tab, (55.0, 45.0), (104.0, 2.0))
  expect tab.texts(css(".piece :is(h3, b)")) == ["Isle 1", "90 m", "18 m"]
  expect tab.value("direction") == "5"
  drag_across(tab, (55.0, 45.0), (52.0, 3.0))
  expect tab.value("direction") == "-15" and piece_dials(tab) == ["90 m", "18 m"]
}

test "a finger can drag a tower that it just misses, and neither a tap nor a second finger moves it" {
  set_time_limit(120s)
  (width, height) = each((360, 740), (844, 390))
  tab = open_on_touch_screen(width, height)
  for button in ["Workshop", "New course"] { tab.tap(button) }
  wait(500ms)
  (from, to, sky) = (pixel_of(tab, 51.5, 8.0), pixel_of(tab, 71.5, 18.0), pixel_of(tab, 20.0, 55.0))
  tab.finger_down(css("canvas"), from.0, from.1)
  tab.finger_move(css("canvas"), from.0 + 3.0, from.1)
  tab.finger_up()
  expect piece_dials(tab) == ["48 m", "14 m", "4 m"]

  tab.finger_down(css("canvas"), from.0, from.1)
  tab.finger_down(css("canvas"), sky.0, sky.1, finger: 2)
  tab.finger_move(css("canvas"), sky.0 + 30.0, sky.1, finger: 2)
  tab.finger_up(finger: 2)
  tab.finger_move(css("canvas"), to.0, to.1)
  tab.finger_up()
  expect piece_dials(tab) == ["68 m", "24 m", "4 m"] and tab.value("direction") == "5"
  tab.tap("Done")
  expect tab.name_of(css("canvas")) == "A dragon faces a spire at 68 m that fits 5.1–9 m"
}

test "while editing, the landing is foreseen at once, and follows the pieces" {
  set_time_limit(120s)
  tab = start_course()
  set_volley(tab, 0, [(80, 75)])

  // The ring's far edge breaks on the spire. The cross is told from the tower's outline by its arm.
  for (distance, is_broken) in [("120", false), ("96", true)] {
    tab.type("tower 1 distance", distance)
    wait(250ms)
    expect is_golden(color_of(tab, 49.6, 19.6)) == is_broken
  }

  tab.click("Done")
  wait(250ms)
  expect not is_golden(color_of(tab, 49.6, 19.6))
}

test "a piece that's taken hold of in a close-up stays under the finger" {
  set_time_limit(120s)
  tab = open_game()
  tab.resize(360, 740)
  in_workshop(tab, "New course")
  tab.click("Hiccup!")
  wait(3s)

  // A meter is now 4.1 pixels, and would go back to 2.7.
  column = List
      .filled_by(90, i => 4.0 * F64(i))
      .first_where(x => tab.color_at(css("canvas"), x, 216.0).r > 170)
    else panic("the tower shows")
  tab.finger_down(css("canvas"), column, 216.0)
  for across in [20.0, 41.0] {
    tab.finger_move(css("canvas"), column + across, 216.0)
    wait(2s)
  }

  expect piece_dials(tab) == ["58 m", "14 m", "4 m"]
}
