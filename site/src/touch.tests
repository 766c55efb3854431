// A finger on the dials, which can mean to set one or to scroll past it.
import random
import test_tabs { BrowserTab, css }
import ./helpers {
  dials, direction_dial, has_tries, in_workshop, listed, open_on_touch_screen, puff_and_skip,
  set_volley, wind_dial,
}

with test_tabs

fn desk_top(tab: BrowserTab) -> F64 { tab.bounding_box(css(".desk")).y }

// The finger starts a `share` of the way along the target. Returns whether the page scrolled.
fn swipe(tab: BrowserTab, target: Str, share: F64, across: F64, up: F64) -> Bool {
  box = tab.bounding_box(target)
  (x, y) = (box.width * share, box.height / 2.0)
  tab.finger_down(target, x, y)
  top = desk_top(tab)
  tab.finger_move(target, x + across, y - up)
  tab.finger_up()
  desk_top(tab) != top
}

test "a swipe up from the Wind slider scrolls, and costs the course nothing" {
  set_time_limit(120s)
  tab = open_on_touch_screen(360, 740)
  in_workshop(tab, "New course")
  set_volley(tab, 5, [(86, 92)])
  puff_and_skip(tab)
  tab.click("Done")
  in_workshop(tab, "Edit My course")
  expect swipe(tab, "wind", 0.8, 0.0, 160.0)
  expect wind_dial(tab) == "none" and tab.value("wind") == "0"
  tab.click("Done")
  expect listed(tab) == [("My course", 3)] and has_tries(tab, 1)
}

test "a swipe up from the Direction slider scrolls, and a sideways drag or a tap sets it" {
  set_time_limit(120s)
  tab = open_on_touch_screen(360, 740)
  expect swipe(tab, "direction", 0.9, 0.0, 110.0)
  expect direction_dial(tab) == "5°" and tab.value("direction") == "5"
  expect not swipe(tab, "direction", 0.56, 60.0, 0.0)
  expect direction_dial(tab) == "20°" and tab.value("direction") == "20"
  expect not swipe(tab, "direction", 0.02, 0.0, 0.0)
  expect direction_dial(tab) == "-15°" and tab.value("direction") == "-15"
}

// What each dial says, and where this slider's thumb is.
fn settings(tab: BrowserTab, slider: Str) -> (List<Text>, Text) { (dials(tab), tab.value(slider)) }

const editor_sliders: List<Text> = [
  "wind", "tower 1 distance", "tower 1 height", "tower 1 width", "direction", "puff 1 size",
  "puff 1 strength",
]

test "no swipe that scrolls changes a dial, even for a moment, wherever it starts" {
  set_time_limit(300s)
  (width, height, seed) = each((320, 568, 1), (360, 740, 2), (844, 390, 3))
  var dice = random.new(u64(seed))
  tab = open_on_touch_screen(width, height)
  in_workshop(tab, "New course")
  puff_and_skip(tab)
  expect tab.count(css("input[type=range]")) == editor_sliders.size
  for slider in editor_sliders {
    before = settings(tab, slider)
    for target in [slider, slider, slider, "Lower {slider}", "Raise {slider}"] {
      tab.focus(target)
      box = tab.bounding_box(target)
      (x, y) = (box.width * (0.05 + 0.9 * dice.float()), box.height / 2.0)
      tab.finger_down(target, x, y)

      // A real finger wobbles as it lands, and then goes off at a slant.
      tab.finger_move(target, x + 16.0 * dice.float() - 8.0, y)
      expect settings(tab, slider) == before
      top = desk_top(tab)
      is_at_top = tab.bounding_box(css("html")).y == 0.0
      down = if is_at_top { -60.0 } else { 60.0 }
      slanted = (x + 80.0 * dice.float() - 40.0).clamp(1.0 - box.x, F64(width) - box.x - 1.0)
      tab.finger_move(target, slanted, y + down)
      tab.finger_up()
      expect desk_top(tab) != top and settings(tab, slider) == before
    }
  }

  // Any change to the layout would have taken the volley out of the report.
  expect tab.count(css(".outcome")) == 1
}

test "a tap or a sideways drag sets any dial, and so do the keys and a mouse after a scroll" {
  set_time_limit(300s)
  tab = open_on_touch_screen(360, 740)
  in_workshop(tab, "New course")
  for slider in editor_sliders {
    (low, high) = (tab.attribute(slider, "min"), tab.attribute(slider, "max"))
    tab.focus(slider)
    expect not swipe(tab, slider, 0.01, 0.0, 0.0) and tab.value(slider) == low

    // The dial follows a drag before the finger lifts.
    tab.finger_down(slider, 10.0, 14.0)
    tab.finger_move(slider, tab.bounding_box(slider).width, 20.0)
    shown = dials(tab)
    tab.finger_up()
    expect tab.value(slider) == high and dials(tab) == shown
  }

  expect dials(tab) == ["8 m/s away", "100 m", "40 m", "11 m", "20°", "12.0 m", "100"]
  tab.focus("direction")
  expect swipe(tab, "direction", 0.3, 0.0, -40.0)
  tab.press_in("direction", "left")
  expect direction_dial(tab) == "19°"
  tab.point_at("direction", 1.0, 14.0)
  tab.pointer_down()
  expect direction_dial(tab) == "-15°"
  tab.point_at("direction", tab.bounding_box("direction").width, 14.0)
  expect direction_dial(tab) == "20°"
}
