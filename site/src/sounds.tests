import test_tabs { wait }
import ./helpers { in_workshop, open_game, set_volley }

type Listener {}

Listener is Speaker {
  fn sound(self, _event: Event, _ring: Ring) {}
}

test "each event sounds once, until the sound is turned off" with test_tabs, Speaker = Listener {} {
  tab = open_game()
  if each(false, true) { in_workshop(tab, "New course") }
  set_volley(tab, 0, [(80, 70), (80, 70)])
  tab.click("Hiccup!")
  wait(1.5s)
  tab.click("Sound")
  wait(7s)
  expect tab.is_disabled("Skip")
  expect Speaker.sound.calls.map(call => (call.args.event.kind, call.args.event.ring))
    == [(:hiccup, 0), (:hiccup, 1), (:pass, 1)]
}
