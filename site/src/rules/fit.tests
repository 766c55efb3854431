import ./levels { Level, course_of }
import ./ring { Ring }
import ./verdict { outcome_of }
import ./vortex { Vortex }

fn fits_on(level: Level) -> List<(Int, Int)> {
  course = course_of(level)
  course.towers.map(tower => fit_of(tower, course)).map(fit => (fit.narrowest, fit.widest))
}

test fits_on {
  :first_hiccup  => [(51, 90)]
  :fat_keep      => [(121, 160)]
  :needle        => [(26, 56)]
  :floating_isle => [(51, 90), (41, 80)]
  :three_crowns  => [(51, 90), (51, 90), (41, 80)]
}

// Lets a flat ring sink in still air, tick by tick, as it would in a flight.
fn settles_snugly(hoop: Hoop, course: Course) -> Bool {
  still = Course { ..course, wind: 0.0 }
  vortex = Vortex { along: hoop.x, radius: hoop.radius, spin: 0 }
  var ring = Ring { vortex, hoop, stage: :sinking(70) }
  while not ring.has_ended() { ring = ring.stepped(vortex, 0.0, still) }
  outcome_of(ring, still) == :snug
}

test "every label gives just the widths that sink onto its spire snugly" {
  course = course_of(Level.all[each(0..Level.all.size)])
  for tower in course.towers {
    fit = fit_of(tower, course)
    for tenths in 1..=240 {
      // A ring sinks 15 cm a tick, so where it stops depends on where it starts.
      for lift in [0.0, 0.04, 0.08, 0.12] {
        hoop = Hoop { x: tower.x, y: tower.height + 10.0 + lift, radius: F64(tenths) / 20.0 }
        expect settles_snugly(hoop, course) == (fit.narrowest <= tenths <= fit.widest)
      }
    }
  }
}
