// Puts the whole picture together, from back to front.
import browser
import ../rules/course { Course }
import ../rules/fit { Fit }
import ../rules/replay { Replay }
import ../rules/shapes { Stone }
import ../rules/verdict { ringed_towers, winning_stars }
import ./brush { Pen }
import ./camera { Camera }
import ./captions { Caption, captions_of, lettering_of }
import ./dragon { Pose, draw_dragon }
import ./forecast { cross_patches, draw_forecast, width_labels }
import ./guides
import ./labels { Lettering }
import ./landscape
import ./smoke
import ./stonework

pub data Scene {
  course: read Course,
  // There's one for each tower.
  fits: [Fit],
  // The stones of the piece that's being edited, if one is.
  chosen: [Stone],
  // The volley that the controls are set to, and how much of it to show.
  forecast: read Replay,
  foreseen_ticks: Int,
  is_aiming: Bool,
  // The latest volley, and how far it has been played.
  shot: read Replay?,
  tick: Int,
  // This drives whatever moves by itself, such as the clouds.
  seconds: F64,
}

fn Scene.angle(self) -> F64 { @forecast.volley.angle() }

pub fn draw_scene(pen: Pen, camera: Camera, scene: Scene) {
  landscape.draw_backdrop(pen, camera, scene.seconds)
  guides.draw_wind(pen, scene.course.wind, scene.seconds)
  if scene.is_aiming { guides.draw_aim(pen, camera, scene.angle()) }
  if scene.shot is some(shot) {
    smoke.draw_wisps(pen, shot, scene.tick)
    smoke.draw_sparks(pen, shot, scene.tick)
    smoke.draw_rings(pen, shot, scene.tick, :far)
  }

  draw_course(pen, scene)
  draw_dragon(pen, dragon_pose(scene), scene.seconds)
  landscape.draw_meadow(pen, camera)
  for stone in scene.chosen { guides.draw_outline(pen, camera, stone) }

  // Of two towers in one place, the thinner is first, and its band goes on top.
  under_towers = captions_of(camera, scene.course, scene.fits)
  for caption in reverse under_towers { caption.draw_tie(pen, camera) }

  if scene.shot is some(shot) {
    smoke.draw_rings(pen, shot, scene.tick, :near)
    guides.draw_misses(pen, camera, shot, scene.tick)
  }

  if scene.is_aiming {
    draw_forecast(pen, camera, scene.forecast, scene.foreseen_ticks)
  }

  words_of(camera, scene, under_towers).draw(pen, camera)
}

// The towers' captions come first, and every other label gives way to them.
fn words_of(camera: Camera, scene: Scene, under_towers: [Caption]) -> Lettering {
  var lettering = lettering_of(under_towers)
  if scene.is_aiming {
    crosses = cross_patches(scene.forecast, scene.foreseen_ticks)
    for label in width_labels(camera, scene.forecast, scene.foreseen_ticks) {
      lettering.add(label, :up, marks: crosses)
    }

    lettering.add(guides.aim_label(camera, scene.angle()), :up)
  }

  lettering
}

fn draw_course(pen: Pen, scene: Scene) {
  for rock in scene.course.rocks { stonework.draw_rock(pen, rock) }
  for index, tower in scene.course.towers {
    is_ringed = scene.shot is some(shot) and ringed_towers(shot.rings_at(scene.tick)).has(index)
    stonework.draw_pennant(pen, tower, scene.course.wind, scene.seconds)
    stonework.draw_tower(pen, tower, is_ringed)
  }
}

fn dragon_pose(scene: Scene) -> Pose {
  shot = scene.shot else return Pose { angle: scene.angle() }
  if scene.tick >= shot.last_tick() {
    return Pose {
      angle: scene.angle(),
      is_delighted: shot.stars() >= winning_stars and scene.tick < shot.last_tick() + 400,
    }
  }

  // A hiccup peaks after a twentieth of a second, and then dies away.
  newest = shot.rings_at(scene.tick).size - 1
  beat = 20.0 * (shot.seconds_since(:hiccup, newest, scene.tick) else 0.0)
  Pose { angle: shot.volley.angle(), jolt: beat * (1.0 - beat).exp() }
}
