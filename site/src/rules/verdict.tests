import random
import ./replay { Replay }
import ./ring { Stage }
import ./shapes { Stone }
import ./volley { Puff, PuffSize, Volley }
import ./vortex { Vortex }

const two_towers = Course {
  towers: [
    Tower { x: 40.0, height: 10.0, radius: 2.0 },
    Tower { x: 70.0, height: 10.0, radius: 3.0 },
  ],
  rocks: [Stone { x: 20.0, bottom: 0.0, top: 10.0, bottom_radius: 5.0, top_radius: 5.0 }],
}

fn ended(stage: Stage, x: F64, width: F64, y: F64 = 10.5, tilt: F64 = 0.0) -> Ring {
  radius = width / 2.0
  Ring { vortex: Vortex { along: x, radius, spin: 0 }, hoop: Hoop { x, y, radius, tilt }, stage }
}

test "stars count spires and not rings, and the third needs a snug ring on each" {
  near = ended(:scored(0), 40.0, 9.0)
  far = ended(:scored(1), 70.0, 11.0)
  far_and_loose = ended(:scored(1), 70.0, 11.1)
  expect stars_for(two_towers, [ended(:broken, 40.0, 4.0)]) == 0
  expect stars_for(two_towers, [near, near]) == 1 and ringed_towers([near, near]).size == 1
  expect stars_for(two_towers, [near, far_and_loose]) == 2
  expect stars_for(two_towers, [far_and_loose, far, near]) == 3
}

test "a ring whose width is shown as the limit is snug" {
  expect outcome_of(ended(:scored(0), 40.0, 9.04), two_towers) == :snug
  expect outcome_of(ended(:scored(0), 40.0, 9.5), two_towers) == :loose(0.5)
}

test "a ring that didn't score is told why" {
  expect outcome_of(ended(:grounded, 50.0, 8.0), two_towers) == :missed(10.0)
  expect outcome_of(ended(:grounded, 58.0, 8.0), two_towers) == :missed(-12.0)
  expect outcome_of(ended(:broken, 70.0, 6.5), two_towers) == :too_narrow
  expect outcome_of(ended(:broken, 68.0, 8.0), two_towers) == :clipped(-2.0)
  expect outcome_of(ended(:broken, 38.0, 8.0, tilt: 1.5), two_towers) == :too_low
  expect outcome_of(ended(:broken, 34.0, 8.0, y: 5.0), two_towers) == :hit_tower
  expect outcome_of(ended(:broken, 20.0, 8.0), two_towers) == :hit_rock
}

test "a ring is too low only if it's tilted by more than its smoke" (size: PuffSize, lift: u8) {
  // One edge lies on the tip of the spire at 40 m, and is up to 2.55 m above the ring's middle.
  (radius, rise) = (F64(size) / 20.0, F64(lift) / 100.0)
  (run, tilt) = ((radius * radius - rise * rise).sqrt(), (rise / radius).asin())
  outcome =
    outcome_of(ended(:broken, 40.0 - run, 2.0 * radius, y: 19.0 - rise, tilt: tilt), two_towers)
  if lift < 50 { expect outcome is :clipped(_) }
  if lift > 50 { expect outcome == :too_low }
}

fn outcome_on(course: Course, puff: Puff) -> Outcome {
  outcome_of(Replay(course, Volley { direction: 0, puffs: [puff] }).final_rings()[0], course)
}

test "a ring that sinks onto a spire's rim has clipped the spire" (puff: Puff, seed: u64) {
  var dice = random.new(seed)
  open_country = Replay(Course { towers: [] }, Volley { direction: 0, puffs: [puff] })
  hoop = open_country.final_rings()[0].hoop

  // The smoke overlaps the rim by up to 2 cm, from the outside or the inside, short or long.
  for side in [-1.0, 1.0] {
    overlap = 0.0001 + 0.02 * dice.float()
    for offset in [hoop.radius + 2.5 - overlap, hoop.radius - 2.5 + overlap] {
      tower = Tower { x: hoop.x + side * offset, height: 5.0 + 10.0 * dice.float(), radius: 2.0 }
      expect outcome_on(Course { towers: [tower] }, puff) is :clipped(_)
    }
  }
}

test "a ring that is blown into a shaft has hit the tower's side" {
  // This ring's near edge stalls 41.4 m out, and has drifted to 35 m when it's 12.8 m up.
  tower = Tower { x: 32.5, height: each(13.5, 16.0, 18.0), radius: 2.0 }
  expect outcome_on(Course { towers: [tower], wind: -5.0 }, Puff { size: 80, strength: 75 })
    == :hit_tower
}
