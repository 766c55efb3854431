import ./layout { Layout, TowerPiece }
import ./levels { Level, course_of, layout_of }
import ./ring { Ring }
import ./verdict { outcome_of }
import ./vortex { Vortex }

fn fits_on(level: Level) -> List<(Int, Int)> { fits_of(course_of(level)).flat_map(widths_in) }

fn widths_in(fit: Fit) -> List<(Int, Int)> { fit.runs.map(run => (run.narrowest, run.widest)) }

fn offers(fit: Fit, tenths: Int) -> Bool {
  fit.runs.any(run => run.narrowest <= tenths <= run.widest)
}

test fits_on {
  :first_hiccup  => [(51, 90)]
  :fat_keep      => [(121, 160)]
  :needle        => [(26, 56)]
  :floating_isle => [(51, 90), (41, 80)]
  :three_crowns  => [(51, 90), (51, 90), (41, 80)]
}

// Lets a flat ring sink in still air, tick by tick, as it would in a flight.
fn settles_snugly(hoop: Hoop, tower: Int, course: Course) -> Bool {
  still = Course { ..course, wind: 0.0 }
  vortex = Vortex { along: hoop.x, radius: hoop.radius, spin: 0 }
  var ring = Ring { vortex, hoop, stage: :sinking(70) }
  while not ring.has_ended() { ring = ring.stepped(vortex, 0.0, still) }
  ring.stage == :scored(tower) and outcome_of(ring, still) == :snug
}

test "every level's label gives just the widths that sink onto its spire snugly" {
  course = course_of(Level.all[each(0..Level.all.size)])
  for index, tower in course.towers {
    fit = fit_of(index, course)
    for tenths in 1..=240 {
      // A ring sinks 15 cm a tick, so where it stops depends on where it starts.
      for lift in [0.0, 0.04, 0.08, 0.12] {
        hoop = Hoop { x: tower.x, y: tower.height + 10.0 + lift, radius: F64(tenths) / 20.0 }
        expect settles_snugly(hoop, index, course) == offers(fit, tenths)
      }
    }
  }
}

test "a crowded tower's label gives just the widths that sink onto it snugly" (layout: Layout) {
  towers = layout.towers.map(it => TowerPiece {
    ..it,
    distance: 90 + it.distance % 14,
    height: 10 + it.height % 19,
  })

  course = Layout { towers }.course()
  for index, tower in course.towers {
    fit = fit_of(index, course)
    for tenths in 20..=170 by 3 {
      // This ring starts above every spire, and stops just as it comes to this one's foot.
      hoop = Hoop { x: tower.x, y: tower.height + 18.9999999, radius: F64(tenths) / 20.0 }
      expect settles_snugly(hoop, index, course) == offers(fit, tenths)
    }
  }
}

test "a tower that fills its gorge has no snug width" {
  var layout = layout_of(:needle)
  layout.towers[0].width = 22
  expect fit_of(0, layout.course()).runs.is_empty()
}

test "a label leaves out the widths that another tower would break or score" {
  tower = TowerPiece { distance: 96, height: 28, width: 3 }
  (other, expected): (TowerPiece, List<(Int, Int)>) = each(
    // A ring clears this one's slope from 3.4 m, and surrounds its foot from 3.6 m.
    (TowerPiece { ..tower, distance: 95 }, [(34, 35)]),
    (TowerPiece { ..tower, distance: 97, height: 80 }, []),
    // This one's tip is 2 m away, and breaks rings whose radius is within 0.54 m of that.
    (TowerPiece { ..tower, distance: 100, height: 13 }, [(26, 29), (51, 65)]),
  )
  course = Layout { towers: [tower, other] }.course()
  index = course.towers.find_where(it => it.x == 48.0) else panic("it's there")
  expect widths_in(fit_of(index, course)) == expected
}
