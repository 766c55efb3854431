import codec
import test_tabs { BoundingBox, BrowserTab, TestColor, css, open_blank_tab, open_tab, wait }
import ./rules/levels { Level }

// These are written out, and not imported, so that a change to a key is noticed.
pub const progress_key = "smoke-rings.progress"
pub const workshop_key = "smoke-rings.workshop"

// The canvas's pixel for a place in the world. The picture is at least 134 m by 70 m, with x = 39
// in its middle, and the ground 5 m above its bottom.
pub fn pixel_of(tab: BrowserTab, x: F64, y: F64) -> (F64, F64) {
  box = tab.bounding_box(css("canvas"))
  scale = min(box.width / 134.0, box.height / 70.0)
  (box.width / 2.0 + (x - 39.0) * scale, box.height - (y + 5.0) * scale)
}

pub fn color_of(tab: BrowserTab, x: F64, y: F64) -> TestColor {
  (column, row) = pixel_of(tab, x, y)
  tab.color_at(css("canvas"), column, row)
}

// Opens the page with few frames a second, so that a whole flight is quick to wait for.
pub fn open_game() -> BrowserTab {
  tab = open_tab("/")
  tab.set_frame_rate(4)
  wait(500ms)
  tab
}

pub fn open_on_touch_screen(width: Int, height: Int) -> BrowserTab {
  tab = open_blank_tab()
  tab.add_touch_screen()
  tab.resize(width, height)
  tab.visit("/")
  tab.set_frame_rate(4)
  wait(500ms)
  tab
}

// Each puff is written as its size and its strength.
pub fn set_volley(tab: BrowserTab, direction: Int, puffs: [(Int, Int)]) {
  tab.type("direction", "{direction}")
  for index, (size, strength) in puffs {
    if not tab.is_visible("puff {index + 1} size") { tab.click("Add a puff") }
    tab.type("puff {index + 1} size", "{size}")
    tab.type("puff {index + 1} strength", "{strength}")
  }
}

pub fn puff_and_skip(tab: BrowserTab) {
  tab.click("Hiccup!")
  tab.click("Skip")
}

// Fires a volley in the editor, and gives the stars that the report shows.
pub fn fire_in_editor(tab: BrowserTab, direction: Int, puffs: [(Int, Int)]) -> Int {
  set_volley(tab, direction, puffs)
  puff_and_skip(tab)
  expect tab.count(css(".report .stars")) == 1
  tab.count(css(".report .earned"))
}

// A level's record as it's saved, after two tries that ended with 3 degrees and 7.0/10.
pub fn saved_record(level: Level, stars: Int) -> Text {
  volley = `{"direction":3,"puffs":[{"size":70,"strength":10}]}`
  "\"{level.name}\":\{\"stars\":{stars},\"tries\":2,\"volley\":{volley}}"
}

pub fn saved_progress(records: [Text]) -> Text { `{"records":{` + records.join(",") + "}}" }

// A course that hasn't been played, with level 1's tower and the given wind.
pub fn saved_course(name: Str, wind: Int = 0) -> Text {
  layout = `{"towers":[{"distance":96,"height":28,"width":8}],"wind":` + "{wind}}"
  kept = `{"stars":0,"tries":0,"volley":{"direction":5,"puffs":[{"size":84,"strength":60}]}}`
  "\n\{\"id\":\"id of {name}\",\"name\":\"{name}\",\"layout\":{layout},\"kept\":{kept}}\n"
}

pub fn open_with_courses(names: [Text]) -> BrowserTab {
  tab = open_game()
  tab.store(:local, workshop_key, names.map(name => saved_course(name)).join(""))
  tab
}

pub fn in_workshop(tab: BrowserTab, button: Str) {
  tab.click("Workshop")
  tab.click(button)
}

// Opens the page, and then the editor on a new course.
pub fn start_course() -> BrowserTab {
  tab = open_game()
  in_workshop(tab, "New course")
  tab
}

// Opens the page, and makes "My course", which is a new course with nothing changed.
pub fn make_my_course() -> BrowserTab {
  tab = start_course()
  tab.click("Done")
  tab
}

// Each course's name and stars, as the workshop lists them.
pub fn listed(tab: BrowserTab) -> List<(Text, Int)> {
  tab.click("Workshop")
  names = tab.texts(css(".courses li b"))
  rows = List.filled_by(
    names.size,
    i => (names[i], tab.count(css(".courses li:nth-child({i + 1}) .earned"))),
  )
  tab.click("Close")
  rows
}

// The forecast's promise counts the tries, up to three.
pub fn has_tries(tab: BrowserTab, tries: Int) -> Bool {
  tab.has_text(
    css(".foresight"),
    ["3 more volleys", "2 more volleys", "1 more volley,", "now foresees"][tries],
  )
}

pub fn all_saved(tab: BrowserTab) -> List<(Text, Text?)> {
  tab.stored_keys(:local).map(key => (key, tab.stored(:local, key)))
}

pub fn delete_course(tab: BrowserTab, name: Str) {
  in_workshop(tab, "Delete {name}")
  tab.click(css(".confirm .danger"))
  tab.click("Close")
}

pub fn heading(tab: BrowserTab) -> Text { tab.texts(css("hgroup h2")).join("") }

// What each dial on the page says. In the editor, the wind's and the chosen piece's come first.
pub fn dials(tab: BrowserTab) -> List<Text> { tab.texts(css(".dial b")) }

pub fn direction_dial(tab: BrowserTab) -> Text { tab.texts(css(".aim .dial b")).join(", ") }
pub fn wind_dial(tab: BrowserTab) -> Text { tab.texts(css(".course .dial b")).join(", ") }
pub fn piece_dials(tab: BrowserTab) -> List<Text> { tab.texts(css(".piece .dial b")) }

// Sets the dials of the chosen piece, such as "tower 1", to these lengths in meters.
pub fn set_piece(tab: BrowserTab, piece: Str, lengths: [F64]) {
  names: List<Text> = if lengths.size == 3 {
    ["distance", "height", "width"]
  } else {
    ["distance", "top"]
  }

  for i, length in lengths { tab.type("{piece} {names[i]}", (2.0 * length).to_fixed(0)) }
}

// Makes Twin Teeth, a course with two towers, a crag and a wind, and stays in the editor.
pub fn build_twin_teeth(tab: BrowserTab) {
  in_workshop(tab, "New course")
  tab.type("Name", "Twin Teeth")
  set_piece(tab, "tower 1", [48.0, 20.0, 5.0])
  tab.click("Add a tower")
  set_piece(tab, "tower 2", [67.5, 12.0, 4.0])
  tab.click("Add a crag")
  set_piece(tab, "crag 1", [28.0, 30.0])
  tab.type("wind", "3")
}

// Makes it, and then wins it with three stars from one try.
pub fn win_twin_teeth(tab: BrowserTab) {
  build_twin_teeth(tab)
  tab.click("Done")
  set_volley(tab, 12, [(67, 65), (100, 99)])
  puff_and_skip(tab)
}

pub const twin_teeth_picture =
  "A dragon faces a spire at 48 m that fits 6.1–10 m, and a spire at 67.5 m that fits 5.1–9 m"

pub fn link_to(contents: Str) -> Text { "/#course={codec.base64_url(contents)}" }

// What a link to level 1's layout holds, with a volley that earns three stars.
pub const gift =
  `{"name":"Gift","layout":{"towers":[{"distance":96,"height":28,"width":8}],"rocks":[],"wind":0},`
    + `"volley":{"direction":5,"puffs":[{"size":86,"strength":92}]}}`

pub fn is_in_window(box: BoundingBox, width: Int, height: Int) -> Bool {
  box.x >= 0.0
    and box.y >= 0.0
    and box.x + box.width <= F64(width)
    and box.y + box.height <= F64(height)
}
