const tower = Tower { x: 60.0, height: 15.0, radius: 2.0 }

test "a ring surrounds a spire only if the whole spire is inside its smoke" {
  expect tower.is_ringed_by(Hoop { x: each(58.6, 60.0, 61.4), y: 16.0, radius: 4.0 })
  expect not tower.is_ringed_by(Hoop { x: each(50.0, 58.5, 61.5, 70.0), y: 16.0, radius: 4.0 })
  expect not tower.is_ringed_by(Hoop { x: 60.0, y: 16.0, radius: 2.5 })
}

test "a ring that is still tilted, too high, or around the shaft doesn't surround the spire" {
  expect not tower.is_ringed_by(Hoop { x: 60.0, y: 16.0, radius: 4.0, tilt: 0.1 })
  expect not tower.is_ringed_by(Hoop { x: 60.0, y: each(30.0, 16.1, 14.9), radius: 4.0 })
}

test "shafts, spires and rocks are all stone" {
  rock = Stone { x: 30.0, bottom: 0.0, top: 20.0, bottom_radius: 5.0, top_radius: 5.0 }
  course = Course { towers: [tower], rocks: [rock] }
  expect course.is_touched_by(Hoop { x: 55.0, y: 5.0, radius: 4.0 })
  expect course.is_touched_by(Hoop { x: 56.0, y: 23.0, radius: 4.0 })
  expect course.is_touched_by(Hoop { x: 38.0, y: 10.0, radius: 4.0 })
  expect not course.is_touched_by(Hoop { x: 46.0, y: 10.0, radius: 4.0 })
}

test "a ring around two spires scores on the nearer, or else the thinner, in either order" {
  hoop = Hoop { x: 60.0, y: 15.5, radius: 6.0 }
  (winner, loser) = each(
    (Tower { ..tower, x: 59.0, radius: 3.0 }, tower),
    (tower, Tower { ..tower, radius: 3.0 }),
    (tower, Tower { ..tower, x: 50.0 }),
  )
  expect Course { towers: [winner, loser] }.tower_ringed_by(hoop) == 0
  expect Course { towers: [loser, winner] }.tower_ringed_by(hoop) == 1
}
