import ../rules/levels { Level, course_of }
import ../rules/volley { Puff, Volley }

// These are the canvases of a desktop, a phone held sideways, and two upright ones.
const cameras = [
  Camera(1280.0, 590.0),
  Camera(591.0, 306.0),
  Camera(360.0, 245.0),
  Camera(320.0, 218.0),
]

// What's printed once the dragon foresees the whole flight.
fn labels_for(camera: Camera, forecast: Replay) -> List<Label> {
  scene = Scene {
    course: forecast.course,
    forecast,
    foreseen_ticks: Int.max_value(),
    is_aiming: true,
    shot: none,
    tick: 0,
    seconds: 0.0,
  }

  labels_of(camera, scene)
}

fn flown(level: Level, direction: Int, puffs: [(Int, Int)]) -> Replay {
  volley = Volley { direction, puffs: puffs.map(((size, strength)) => Puff { size, strength }) }
  Replay(course_of(level), volley)
}

fn is_in_view(label: Label, camera: Camera) -> Bool {
  patch = label.patch
  camera.left() <= patch.left
    and patch.right() <= camera.right()
    and -5.0 <= patch.bottom
    and patch.top() <= camera.top()
}

fn is_readable(text: Str, labels: [Label], camera: Camera) -> Bool {
  label = labels.first_where(it => it.text == text) else return false
  is_in_view(label, camera) and labels.count(it => it.patch.overlaps(label.patch)) == 1
}

test "the widths of rings that end close together can each be read" {
  under_the_isle = flown(:floating_isle, -7, [(109, 42), (81, 95), (63, 80)])
  on_the_crag = flown(:over_the_crag, 7, [(73, 99), (82, 85), (60, 100)])
  for camera in cameras {
    for text in ["9.2 m", "9.0 m", "8.0 m"] {
      expect is_readable(text, labels_for(camera, under_the_isle), camera)
    }

    for text in ["11.1 m", "5.9 m"] {
      expect is_readable(text, labels_for(camera, on_the_crag), camera)
    }
  }
}
