import random
import ./course { Tower }
import ./layout { Layout, TowerPiece, Wind }
import ./levels { Level, course_of }
import ./replay { Replay }
import ./ring { Stage }
import ./shapes { Hoop, Stone }
import ./volley { Direction, Puff, volley_of }
import ./vortex { Vortex }

// This has 500 spin and a radius of 4 m, so by itself it flies 45.4 m.
const plain = Puff { size: 80, strength: 75 }
const open_country = Course { towers: [] }

fn flown(course: Course, puffs: [Puff], direction: Int = 0) -> List<Ring> {
  var flight = Flight(course, Volley { direction, puffs })
  while not flight.is_over() { flight.step() }
  flight.rings
}

fn endings(course: Course, puffs: [Puff]) -> List<Stage> {
  flown(course, puffs).map(ring => ring.stage)
}

fn one_tower(x: F64, radius: F64 = 2.0) -> Course {
  Course { towers: [Tower { x, height: 12.0, radius }] }
}

test "the hiccups come one at a time, in the order of the puffs" {
  puffs = [plain, Puff { size: 120, strength: 1 }, Puff { size: 60, strength: 100 }]
  var flight = Flight(open_country, Volley { direction: 0, puffs })
  for _ in 0..44 { flight.step() }
  expect flight.rings.size == 1
  flight.step()
  expect flight.rings.map(ring => ring.hoop.radius) == [4.0, 6.0]
  for _ in 0..45 { flight.step() }
  expect flight.rings.map(ring => ring.vortex.spin) == [410, 307, 550]
}

test "a ring scores on a spire, breaks on its slope, and misses one that is farther off" {
  expect endings(one_tower(each(44.0, 45.4, 46.8)), [plain]) == [:scored(0)]
  expect endings(one_tower(each(40.0, 43.8, 47.0, 51.0)), [plain]) == [:broken]
  expect endings(one_tower(each(38.0, 53.0)), [plain]) == [:grounded]
}

test "a ring that is too narrow breaks, however well it's aimed" {
  expect endings(one_tower(45.4, radius: 3.6), [plain]) == [:broken]
}

test "a ring that brushes a rock on its way doesn't score" {
  rock = Stone { x: 20.0, bottom: 0.0, top: 27.7, bottom_radius: 3.0, top_radius: 0.0 }
  expect endings(Course { ..one_tower(45.4), rocks: [rock] }, [plain]) == [:broken]
  lower = Stone { ..rock, top: 27.3 }
  expect endings(Course { ..one_tower(45.4), rocks: [lower] }, [plain]) == [:scored(0)]
}

// A grain of stone, 2 mm inside the smoke of the edge that is `side` of the ring's center.
fn grain_beside(was: Hoop, now: Hoop, share: F64, side: F64) -> Stone {
  reach = side * (was.radius * (1.0 - share) + now.radius * share + 0.498)
  tilt = was.tilt * (1.0 - share) + now.tilt * share
  x = was.x * (1.0 - share) + now.x * share + reach * tilt.cos()
  y = was.y * (1.0 - share) + now.y * share + reach * tilt.sin()
  Stone { x, bottom: y, top: y + 0.0001, bottom_radius: 0.0, top_radius: 0.0 }
}

test "a grain of stone anywhere in a ring's way stops the volley from passing whole" (
  volley: Volley,
  seed: u64,
) {
  var dice = random.new(seed)
  open_flight = Replay(open_country, volley)
  ring = dice.below(volley.puffs.size)
  tick = 45 * ring + dice.below(430)
  (was, now) = (open_flight.rings_at(tick)[ring], open_flight.rings_at(tick + 1)[ring])
  for side in [-1.0, 1.0] {
    course = Course { towers: [], rocks: [grain_beside(was.hoop, now.hoop, dice.float(), side)] }
    expect Replay(course, volley).rings_at(tick + 1).any(it => it.stage == :broken)
  }
}

test "however tall a tower is, a ring that comes down over it scores or breaks" {
  // This ring is 12 m wide, and stalls 32 m up at 36.6 m.
  wide = Puff { size: 120, strength: 100 }
  for tenths in 200..=320 {
    course = Course { towers: [Tower { x: 38.0, height: F64(tenths) / 10.0, radius: 0.5 }] }
    expect endings(course, [wide]) != [:grounded]
    if tenths <= 275 { expect endings(course, [wide]) == [:scored(0)] }
  }
}

test "a ring that the wind carries clear of a spire's rim at the last moment scores" {
  breezy = Course { towers: [Tower { x: 48.0, height: 14.0, radius: 2.0 }], wind: 2.0 }
  expect endings(breezy, [Puff { size: 79, strength: each(70, 71) }]) == [:scored(0)]
  expect endings(breezy, [Puff { size: 79, strength: 69 }]) == [:broken]

  headwind = Course { towers: [Tower { x: 27.0, height: 10.0, radius: 2.75 }], wind: -2.0 }
  volley = volley_of(-7, [(81, 31)])
  expect Replay(headwind, volley).stars() == 3
}

test "a ring that's still tipping waits on a spire's foot, where the wind can give it room" {
  course = Course { towers: [Tower { x: 46.5, height: 19.0, radius: 3.0 }], wind: 1.0 }
  puffs = [Puff { size: 118, strength: 72 }, Puff { size: 110, strength: 74 }]
  flight = Replay(course, Volley { direction: -11, puffs })
  path = List.filled_by(flight.last_tick() + 1, tick => flight.rings_at(tick)[0].hoop)
  expect path.count(hoop => hoop.y == 19.0 and hoop.tilt > 0.0) == 4
  expect flight.final_rings()[0].stage == :scored(0)
}

fn is_flat_below(height: F64, ring: Ring) -> Bool { ring.hoop.tilt == 0.0 and ring.hoop.y < height }

test "in any wind, no ring gets down around a tower's shaft without scoring or breaking" (
  puff: Puff,
  direction: Direction,
  wind: Wind,
  piece: TowerPiece,
  seed: u64,
) {
  set_time_limit(120s)
  var dice = random.new(seed)
  volley = Volley { direction, puffs: [puff] }
  open_flight = Replay(Course { ..open_country, wind: F64(wind) }, volley)
  path = List.filled_by(open_flight.last_tick() + 1, tick => open_flight.rings_at(tick)[0])
  stalled = path.first_where(it => it.stage != :flying) else panic("every ring tires")

  // A ring is still tipping at the foot of a tower that's less than 5.2 m below where it stalled.
  var tower = piece.tower()
  tower.height = min(tower.height, stalled.hoop.y - 4.0 - dice.float())
  tower.radius = min(tower.radius, puff.radius() / 2.0)
  below = path.find_where(it => it.stage != :flying and it.hoop.y < tower.height) else return

  // The rim is tried at every centimeter near where the smoke passes, on both sides of the ring.
  for side in [-1.0, 1.0] {
    for centimeters in -2..8 {
      offset = puff.radius() - 0.5 - tower.radius - (F64(centimeters) + dice.float()) / 100.0
      tower.x = path[below].hoop.x + side * offset
      course = Course { towers: [tower], wind: F64(wind) }
      var ring = path[below - 3]
      while not ring.has_ended() and not is_flat_below(tower.height, ring) {
        ring = ring.stepped(ring.vortex, volley.angle(), course)
      }

      expect ring.stage is :scored(0) | :broken
    }
  }
}

test "a ring around two spires scores on only one" {
  towers = [
    Tower { x: 44.4, height: 12.0, radius: 0.5 },
    Tower { x: 46.4, height: 12.0, radius: 0.5 },
  ]
  expect endings(Course { towers }, [plain]) == [:scored(0)]
}

test "a flight waits for its last hiccup, even if every ring so far has broken" {
  wall = Stone { x: 4.0, bottom: 0.0, top: 60.0, bottom_radius: 1.0, top_radius: 1.0 }
  course = Course { towers: [], rocks: [wall] }
  expect endings(course, [plain, plain, plain]) == [:broken, :broken, :broken]
}

test "aiming higher shortens the throw, and gives the wind longer to work" {
  // The cosine of 20 degrees is 0.9397, and the ring stalls 32 + 15.5 m up.
  expect (flown(open_country, [plain], direction: 20)[0].hoop.x - 42.66).abs() < 0.01

  // A wind of 3 m/s moves a ring 1 m for every 5 m that it sinks.
  windy = Course { towers: [], wind: -3.0 }
  expect (flown(windy, [plain])[0].hoop.x - (45.4 - 31.5 / 5.0)).abs() < 0.05
  expect (flown(windy, [plain], direction: 20)[0].hoop.x - (42.66 - 47.0 / 5.0)).abs() < 0.05
}

test "every volley ends within twelve seconds, and no ring collapses or jumps" (volley: Volley) {
  var flight = Flight(open_country, volley)
  while not flight.is_over() {
    before = copy flight.rings
    flight.step()
    expect flight.tick <= 1200
    for i, was in before {
      hoop = flight.rings[i].hoop
      expect 1.2 <= hoop.radius < 12.0
      expect (hoop.x - was.hoop.x).hypot(hoop.y - was.hoop.y) < 1.0
    }
  }
}

// Where a ring would stall if stone broke all the others now. It would keep its size from then on.
fn left_alone(ring: Vortex) -> Vortex {
  spins = F64(ring.spin * (ring.spin + 1) / 2)
  Vortex { along: ring.along + spins * 0.00145 / ring.radius, radius: ring.radius, spin: 0 }
}

fn expect_in_range(course: Course, volley: Volley) {
  var flight = Flight(course, volley)
  while not flight.is_over() {
    vortices = flight.rings.map(ring => ring.vortex)
    expect vortex.are_in_range(vortices)
    expect vortex.are_in_range(vortices.map(left_alone))
    flight.step()
  }
}

test "every volley on a level keeps to the proofs' limits" (level: Level, volley: Volley) {
  expect_in_range(course_of(level), volley)
  expect_in_range(open_country, volley)
}

test "every volley on any layout keeps to the proofs' limits" (layout: Layout, volley: Volley) {
  expect_in_range(layout.course(), volley)
}

test "a volley with every dial at one of its ends keeps to the proofs' limits" {
  var puffs = List<Puff>()
  for _ in 0..3 {
    puffs.push(Puff { size: each(60, 120), strength: each(1, 100) })
  }

  expect_in_range(open_country, Volley { direction: 0, puffs })
}

test "a ring that is left at its narrowest, as the others break, keeps to the proofs' limits" {
  // The last ring flies 168 m, which is the farthest that a search has found.
  puffs = [
    Puff { size: 73, strength: 99 },
    Puff { size: 82, strength: 85 },
    Puff { size: 60, strength: 100 },
  ]
  expect_in_range(course_of(:over_the_crag), Volley { direction: 7, puffs })
}
