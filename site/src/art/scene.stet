// Puts the whole picture together, from back to front.
import browser
import ../rules/course { Course }
import ./brush { Pen }
import ./camera { Camera }
import ./dragon { Pose, draw_dragon }
import ./landscape
import ./stonework

pub fn draw_scene(pen: Pen, camera: Camera, course: Course, angle: F64, seconds: F64) {
  landscape.draw_backdrop(pen, camera, seconds)
  for rock in course.rocks { stonework.draw_rock(pen, rock) }
  for tower in course.towers {
    stonework.draw_pennant(pen, tower, course.wind, seconds)
    stonework.draw_tower(pen, tower, false)
  }

  draw_dragon(pen, Pose { angle }, seconds)
  landscape.draw_meadow(pen, camera)
}
