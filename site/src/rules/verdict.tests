import ./ring { Stage }
import ./shapes { Stone }
import ./vortex { Vortex }

const two_towers = Course {
  towers: [
    Tower { x: 40.0, height: 10.0, radius: 2.0 },
    Tower { x: 70.0, height: 10.0, radius: 3.0 },
  ],
  rocks: [Stone { x: 20.0, bottom: 0.0, top: 10.0, bottom_radius: 5.0, top_radius: 5.0 }],
}

fn ended(stage: Stage, x: F64, width: F64, y: F64 = 10.5, tilt: F64 = 0.0) -> Ring {
  radius = width / 2.0
  Ring { vortex: Vortex { along: x, radius, spin: 0 }, hoop: Hoop { x, y, radius, tilt }, stage }
}

test "stars count spires and not rings, and the third needs a snug ring on each" {
  near = ended(:scored(0), 40.0, 9.0)
  far = ended(:scored(1), 70.0, 11.0)
  far_and_loose = ended(:scored(1), 70.0, 11.1)
  expect stars_for(two_towers, [ended(:broken, 40.0, 4.0)]) == 0
  expect stars_for(two_towers, [near, near]) == 1 and ringed_towers([near, near]).size == 1
  expect stars_for(two_towers, [near, far_and_loose]) == 2
  expect stars_for(two_towers, [far_and_loose, far, near]) == 3
}

test "a ring whose width is shown as the limit is snug" {
  expect outcome_of(ended(:scored(0), 40.0, 9.04), two_towers) == :snug
  expect outcome_of(ended(:scored(0), 40.0, 9.5), two_towers) == :loose(0.5)
}

test "a ring that didn't score is told why" {
  expect outcome_of(ended(:grounded, 50.0, 8.0), two_towers) == :missed(10.0)
  expect outcome_of(ended(:grounded, 58.0, 8.0), two_towers) == :missed(-12.0)
  expect outcome_of(ended(:broken, 70.0, 6.5), two_towers) == :too_narrow
  expect outcome_of(ended(:broken, 68.0, 8.0), two_towers) == :clipped(-2.0)
  expect outcome_of(ended(:broken, 38.0, 8.0, tilt: 1.5), two_towers) == :too_low
  expect outcome_of(ended(:broken, 34.0, 8.0, y: 5.0), two_towers) == :hit_tower
  expect outcome_of(ended(:broken, 20.0, 8.0), two_towers) == :hit_rock
}
