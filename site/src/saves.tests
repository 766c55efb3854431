import test_tabs { css }
import ./helpers {
  all_saved, dials, has_tries, heading, in_workshop, open_game, progress_key, puff_and_skip,
  set_volley, workshop_key,
}

with test_tabs

test "the best stars, the level and the last volley outlast a reload" {
  tab = open_game()
  tab.click("Level 2")
  set_volley(tab, 12, [(75, 97)])
  puff_and_skip(tab)
  set_volley(tab, 3, [(70, 10)])
  puff_and_skip(tab)
  tab.reload()
  expect tab.texts(css("h2")) == ["2. Over the Crag"]
  expect tab.count(css("#stars-2 .earned")) == 3 and tab.count(css(".earned")) == 3
  expect dials(tab) == ["3°", "7.0 m", "10"]
}

test "what's saved is the volley that flew, and not the dials as it lands" {
  (flown, dialed, stars) = each((82, 25, 3), (25, 82, 0))
  tab = open_game()
  set_volley(tab, 0, [(80, flown)])
  tab.click("Hiccup!")
  set_volley(tab, 0, [(80, dialed)])
  tab.click("Skip")
  tab.reload()
  expect tab.count(css(".earned")) == stars and tab.value("puff 1 strength") == "{flown}"
}

test "a saved volley that has no puffs is set aside" {
  tab = open_game()
  record = `{"stars":3,"tries":1,"volley":{"direction":0,"puffs":[]}}`
  tab.store(:local, progress_key, `{"records":{"first_hiccup":` + record + "}}")
  tab.reload()
  expect dials(tab) == ["5°", "8.4 m", "60"]
}

test "a damaged record costs only its own level, which starts afresh" {
  tab = open_game()
  for (level, direction, puff) in [("Level 2", 12, (75, 97)), ("Level 1", 5, (86, 92))] {
    tab.click(level)
    set_volley(tab, direction, [puff])
    puff_and_skip(tab)
  }

  saved = tab.stored(:local, progress_key) else panic("the wins were saved")
  tab.store(:local, progress_key, saved.replace("92", "920"))
  tab.reload()
  expect tab.count(css("#stars-1 .earned")) == 0 and tab.count(css("#stars-2 .earned")) == 3
  expect dials(tab) == ["5°", "8.4 m", "60"]
  puff_and_skip(tab)
  tab.reload()
  expect tab.count(css("#stars-2 .earned")) == 3
  expect has_tries(tab, 1)
}

test "the sound stays off after a reload" {
  tab = open_game()
  expect tab.attribute("Sound", "aria-pressed") == "true"
  tab.click("Sound")
  tab.reload()
  expect tab.attribute("Sound", "aria-pressed") == "false"
}

// This is written out, so that a change to any key or format is noticed. The course's id is ID.
const whole_save: List<(Text, Text)> = [
  ("smoke-rings.level", `"ID"`),
  (
    progress_key,
    `{"records":{"over_the_crag":{"stars":3,"tries":1,`
      + `"volley":{"direction":12,"puffs":[{"size":75,"strength":97}]},`
      + `"best":{"direction":12,"puffs":[{"size":75,"strength":97}]}}}}`,
  ),
  ("smoke-rings.sound", "false"),
  (
    workshop_key,
    "\n"
      + `{"id":"ID","name":"My course",`
      + `"layout":{"towers":[{"distance":96,"height":28,"width":8}],"rocks":[],"wind":0},`
      + `"kept":{"stars":3,"tries":1,`
      + `"volley":{"direction":5,"puffs":[{"size":86,"strength":92}]},`
      + `"best":{"direction":5,"puffs":[{"size":86,"strength":92}]}}}`
      + "\n",
  ),
]

test "a level, a course and the sound are saved under just four keys, in their formats" {
  set_time_limit(120s)
  tab = open_game()
  tab.click("Level 2")
  set_volley(tab, 12, [(75, 97)])
  puff_and_skip(tab)
  tab.click("Sound")
  in_workshop(tab, "New course")
  tab.click("Done")
  set_volley(tab, 5, [(86, 92)])
  puff_and_skip(tab)
  id = (tab.stored(:local, "smoke-rings.level") else panic("a course is open")).replace(`"`, "")
  expect all_saved(tab).sorted_by(it => it.0)
    == whole_save.map(((key, text)) => (key, some(text.replace("ID", id))))
}

test "a whole save opens on its course, with its stars and its sound setting" {
  tab = open_game()
  for (key, text) in whole_save { tab.store(:local, key, text) }
  tab.reload()
  expect heading(tab) == "My course" and tab.count(css("hgroup .earned")) == 3
  expect tab.attribute("Sound", "aria-pressed") == "false"
  expect tab.count(css("#stars-2 .earned")) == 3
}
