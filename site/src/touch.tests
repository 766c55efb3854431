// A finger on the dials, which can mean to set one or to scroll past it.
import test_tabs { BrowserTab, css }
import ./helpers {
  dials, has_tries, in_workshop, listed, open_on_touch_screen, puff_and_skip, set_volley,
}

with test_tabs

fn desk_top(tab: BrowserTab) -> F64 { tab.bounding_box(css(".desk")).y }

// The finger starts a `share` of the way along the target. Returns whether the page scrolled.
fn swipe(tab: BrowserTab, target: Str, share: F64, across: F64, up: F64) -> Bool {
  box = tab.bounding_box(target)
  (x, y) = (box.width * share, box.height / 2.0)
  tab.finger_down(target, x, y)
  top = desk_top(tab)
  tab.finger_move(target, x + across, y - up)
  tab.finger_up()
  desk_top(tab) != top
}

test "a swipe up from the Wind slider scrolls, and costs the course nothing" {
  set_time_limit(120s)
  tab = open_on_touch_screen(360, 740)
  in_workshop(tab, "New course")
  set_volley(tab, 5, [(86, 92)])
  puff_and_skip(tab)
  tab.click("Done")
  in_workshop(tab, "Edit My course")
  expect swipe(tab, "wind", 0.8, 0.0, 160.0)
  expect tab.texts(css(".course .dial b")) == ["none"] and tab.value("wind") == "0"
  tab.click("Done")
  expect listed(tab) == [("My course", 3)] and has_tries(tab, 1)
}

test "a swipe up from the Direction slider scrolls, and a sideways drag or a tap sets it" {
  set_time_limit(120s)
  tab = open_on_touch_screen(360, 740)
  expect swipe(tab, "direction", 0.9, 0.0, 110.0)
  expect dials(tab)[0] == "5°" and tab.value("direction") == "5"
  expect not swipe(tab, "direction", 0.56, 60.0, 0.0)
  expect dials(tab)[0] == "20°" and tab.value("direction") == "20"
  expect not swipe(tab, "direction", 0.02, 0.0, 0.0)
  expect dials(tab)[0] == "-15°" and tab.value("direction") == "-15"
}
