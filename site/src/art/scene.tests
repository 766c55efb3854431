import ../rules/fit { Fit, Run, fits_of }
import ../rules/layout { Layout, TowerPiece }
import ../rules/levels { Level, course_of, hint_for, layout_of }
import ../rules/verdict { place_of_loss, width_of }
import ../rules/volley { Volley, volley_of }
import ./labels { Label, Patch }

// These are the canvases of a desktop, a phone held sideways, and two upright ones.
const cameras = [
  Camera(1280.0, 590.0),
  Camera(591.0, 306.0),
  Camera(360.0, 245.0),
  Camera(320.0, 218.0),
]

// What's printed once the dragon foresees the whole flight.
fn labels_for(camera: Camera, forecast: Replay) -> List<Label> {
  fits = fits_of(forecast.course)
  scene = Scene {
    course: forecast.course,
    fits,
    chosen: [],
    forecast,
    foreseen_ticks: Int.max_value(),
    is_aiming: true,
    shot: none,
    tick: 0,
    seconds: 0.0,
  }

  words_of(camera, scene, captions_of(camera, scene.course, fits)).labels
}

fn flown(level: Level, direction: Int, puffs: [(Int, Int)]) -> Replay {
  Replay(course_of(level), volley_of(direction, puffs))
}

fn is_in_view(label: Label, camera: Camera) -> Bool {
  patch = label.patch
  camera.left() <= patch.left
    and patch.right() <= camera.right()
    and -5.0 <= patch.bottom
    and patch.top() <= camera.top()
}

fn is_readable(text: Str, labels: [Label], camera: Camera) -> Bool {
  label = labels.first_where(it => it.text == text) else return false
  is_in_view(label, camera) and labels.count(it => it.patch.overlaps(label.patch)) == 1
}

test "the widths of rings that end close together can each be read" {
  under_the_isle = flown(:floating_isle, -7, [(109, 42), (81, 95), (63, 80)])
  on_the_crag = flown(:over_the_crag, 7, [(73, 99), (82, 85), (60, 100)])
  for camera in cameras {
    for text in ["9.2 m", "9.0 m", "8.0 m"] {
      expect is_readable(text, labels_for(camera, under_the_isle), camera)
    }

    for text in ["11.1 m", "5.9 m"] {
      expect is_readable(text, labels_for(camera, on_the_crag), camera)
    }
  }
}

fn expect_readable_widths(forecast: Replay, camera: Camera) {
  labels = labels_for(camera, forecast)
  for label in labels {
    expect is_in_view(label, camera) and labels.count(it => it.patch.overlaps(label.patch)) == 1
  }

  for index, ring in forecast.final_rings() {
    hoop = ring.hoop
    if hoop.x > camera.right() { continue }
    color = "rgb({smoke.ring_colors[index]})"
    label = labels.first_where(it => it.color == color) else panic("a ring in view has its width")
    expect label.text == "{width_of(hoop).to_fixed(1)} m"

    // It's beside its ring, or a few lines above, and hides no cross.
    aside = max(label.patch.left - hoop.x, hoop.x - label.patch.right()) - hoop.radius
    expect aside * camera.scale < 20.0 and (label.patch.bottom - hoop.y).abs() * camera.scale < 80.0
    for place in forecast.final_rings().filter_map(it => place_of_loss(it, forecast.course)) {
      expect not label.patch.overlaps(Patch.around(place.x, place.y, 1.0, 1.0))
    }
  }
}

test "any forecast's widths are in view, beside their rings, and clear of all other words" (
  level: Level,
  volley: Volley,
) {
  forecast = Replay(course_of(level), volley)
  for camera in cameras { expect_readable_widths(forecast, camera) }
}

test "the widths that each level's hint foresees can be read, wherever it's aimed" {
  level = Level.all[each(0..Level.all.size)]
  for direction in -15..=20 {
    forecast = Replay(course_of(level), Volley { ..hint_for(level), direction })
    for camera in cameras { expect_readable_widths(forecast, camera) }
  }
}

test "a tower's label gives the widths that can score" {
  (level, expected) = each(
    (Level.first_hiccup, "fits 5.1–9 m"),
    (Level.fat_keep, "fits 12.1–16 m"),
    (Level.needle, "fits 2.6–5.6 m"),
  )
  expect labels_for(cameras[0], flown(level, 0, [(60, 1)]))[0].text == expected
}

test "the last level's three labels are side by side under their towers, on a phone too" {
  for camera in cameras[1..] {
    labels = labels_for(camera, flown(:three_crowns, 0, [(60, 1)]))[..3]
    expect labels.map(label => label.text) == ["5.1–9 m", "5.1–9 m", "4.1–8 m"]
    for i, x in [41.0, 61.0, 78.0] {
      patch = labels[i].patch
      expect (patch.middle() - x).abs() < 2.0 and patch.top() < 0.0
      expect i == 0 or patch.left >= labels[i - 1].patch.right()
    }
  }
}

fn course_labels(camera: Camera, layout: Layout) -> List<Label> {
  labels_for(camera, Replay(layout.course(), hint_for(:first_hiccup)))
}

test "a course's labels give distances to the half meter, and on a phone just the widths" {
  towers = [
    TowerPiece { distance: 135, height: 24, width: 8 },
    TowerPiece { distance: 96, height: 40, width: 10 },
  ]
  for camera in cameras {
    texts = course_labels(camera, Layout { towers }).map(label => label.text)
    if camera == cameras[0] {
      expect texts[..4] == ["fits 6.1–10 m", "fits 5.1–9 m", "at 48 m", "at 67.5 m"]
    } else {
      expect texts[..2] == ["6.1–10 m", "5.1–9 m"]
    }
  }
}

test "a tower with no snug width says so, and one with a gap gives each run" {
  var layout = layout_of(:needle)
  layout.towers[0].width = 22
  for camera in cameras {
    expect course_labels(camera, layout)[0].text == "no snug fit"
  }

  split = Fit { runs: [Run { narrowest: 26, widest: 26 }, Run { narrowest: 52, widest: 65 }] }
  expect captions.fit_text(split) == "fits 2.6, 5.2–6.5 m"
}

fn expect_readable_labels(layout: Layout) {
  for camera in cameras {
    labels = course_labels(camera, layout)
    for label in labels {
      expect is_in_view(label, camera) and labels.count(it => it.patch.overlaps(label.patch)) == 1
    }
  }
}

test "any layout's labels are in view, and clear of each other" (layout: Layout) {
  expect_readable_labels(layout)
}

test "the labels of three towers at either end of the valley are in view, and clear of each other" {
  tower = TowerPiece { distance: each(40, 200), height: 28, width: 22 }
  expect_readable_labels(Layout { towers: [tower, tower, tower] })
}

// Each tower is written as its distance, height and width, in half meters.
fn layout_with(towers: [(Int, Int, Int)]) -> Layout {
  Layout {
    towers: towers.map(((distance, height, width)) => TowerPiece { distance, height, width }),
  }
}

test "the widths of towers that stand close together are each over their own distance" {
  (towers, widths, distances) = each(
    (
      [(96, 28, 8), (112, 28, 3), (128, 28, 16)],
      ["5.1–9", "2.6–6.5", "9.1–13"],
      [48.0, 56.0, 64.0],
    ),
    (
      [(93, 28, 3), (99, 28, 3), (106, 40, 6)],
      ["2.6–3.6", "2.6–2.9", "4.1–5.6"],
      [46.5, 49.5, 53.0],
    ),
  )
  labels = course_labels(cameras[0], layout_with(towers))
  for i in 0..3 {
    (upper, lower) = (labels[i], labels[i + 3])
    expect upper.text == "fits {widths[i]} m"
      and lower.text == "at {distances[i].without_exponent()} m"
    expect (upper.patch.middle() - lower.patch.middle()).abs() < 0.01
  }
}

test "two close towers have blue and orange widths, and a far one has plain ones" {
  layout = layout_with([(160, 28, 8), (99, 28, 3), (93, 28, 3)])
  labels = course_labels(cameras[0], layout)
  expect labels[..3].map(it => (it.text, it.color))
    == [("fits 2.6–3.6 m", "#8fd3ff"), ("fits 2.6–3.6 m", "#ff9a76"), ("fits 5.1–9 m", "#fdf3e3")]
  expect labels[3..6].map(it => it.text) == ["at 46.5 m", "at 49.5 m", "at 80 m"]
  for i in 0..3 {
    expect (labels[i].patch.middle() - labels[i + 3].patch.middle()).abs() < 0.01
  }

  shown = captions_of(cameras[0], layout.course(), fits_of(layout.course()))
  expect shown.map(it => it.tied_to?.x) == [46.5, 49.5, none]
}

// Reads the picture as a player would. Widths belong to the tower that they're tied to, or else to
// the only one that stands over them.
fn expect_plain_owners(layout: Layout) {
  course = layout.course()
  (fits, forecast) = (fits_of(course), Replay(course, hint_for(:first_hiccup)))

  // These are the editor's canvas on a desktop, and the lowest that has room for the distances.
  for camera in cameras[..] + [Camera(1280.0, 476.0), Camera(1280.0, 385.0)] {
    printed = labels_for(camera, forecast)
    shown = captions_of(camera, course, fits)
    expect shown.size == course.towers.size
    for i, caption in shown {
      (tower, widths) = (course.towers[i], printed[i])
      expect widths.text.ends_with(captions.fit_text(fits[i], lead: ""))
      expect is_in_view(widths, camera)
        and (widths.patch.middle() - caption.widths.patch.middle()).abs() < 0.01
      if not camera.is_cramped() {
        distance = printed[shown.size + i]
        expect distance.text == "at {tower.x.without_exponent()} m" and is_in_view(distance, camera)
        expect (distance.patch.middle() - widths.patch.middle()).abs() < 0.01
      }

      if caption.tied_to is some(tied) {
        expect tied == tower and shown.count(it => it.widths.color == widths.color) == 1
      } else {
        overhead = course.towers.filter(
          it => widths.patch.left < it.x + it.radius and it.x - it.radius < widths.patch.right()
        )
        expect overhead == [tower] and widths.patch.left < tower.x < widths.patch.right()
      }
    }
  }
}

test "however the towers crowd each other, it's plain which widths are whose" (layout: Layout) {
  set_time_limit(120s)
  (start, spread) = each((40, 14), (90, 60), (181, 20))
  towers = layout.towers.map(it => TowerPiece { ..it, distance: start + it.distance % spread })
  expect_plain_owners(Layout { towers })
}

test "lettering moves no tower's caption by more than a rounding error" (layout: Layout) {
  spread = each(4, 40, 161)
  towers = layout.towers.map(it => TowerPiece { ..it, distance: 40 + it.distance % spread })
  course = Layout { towers }.course()
  fits = fits_of(course)
  for camera in cameras {
    shown = captions_of(camera, course, fits)
    placed = shown.map(it => it.widths) + shown.filter_map(it => it.distance)
    for i, printed in lettering_of(shown).labels {
      expect (printed.patch.left - placed[i].patch.left).abs() < 1e-9
      expect printed.patch.bottom == placed[i].patch.bottom
    }
  }
}

test "the ten levels' labels are all under their towers, and need no ties" {
  for level in Level.all {
    course = course_of(level)
    for camera in cameras {
      expect captions_of(camera, course, fits_of(course)).all(caption => caption.tied_to is none)
    }
  }
}

test "labels that are too long for a phone are squeezed into it" {
  runs = [26, 41, 56].map(narrowest => Run { narrowest, widest: narrowest + 3 })
  shown = captions_of(cameras[3], course_of(:three_crowns), List.filled(3, Fit { runs }))
  expect shown.all(caption => is_in_view(caption.widths, cameras[3]))
  for i in 1..3 {
    expect shown[i].widths.patch.left > shown[i - 1].widths.patch.right() - 0.001
  }
}
