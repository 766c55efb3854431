// What a finished flight is worth, and what became of each ring.
import ./course { Course, Tower }
import ./ring { Ring, Stage }
import ./shapes { Hoop, Point, smoke_radius }

pub const winning_stars = 2
pub const max_stars = 3
pub type Stars = Int where 0 <= it <= max_stars

// A snug ring is at most this many meters wider than its spire.
const snug_margin = 5.0

// A ring has to be wider than this to pass over the spire.
fn narrowest_fit(tower: Tower) -> F64 { 2.0 * (tower.radius + smoke_radius) }

fn widest_snug_fit(tower: Tower) -> F64 { 2.0 * tower.radius + snug_margin }

// A width is judged as it's shown, to a tenth of a meter.
pub fn width_of(hoop: Hoop) -> F64 { (hoop.radius * 20.0).round() / 10.0 }

pub fn is_snug(hoop: Hoop, tower: Tower) -> Bool {
  // Snug is at most 5 m wider than the spire, give or take the rounding of the width.
  spec is_ordinary = 0.0 <= hoop.radius <= 1000.0 and 0.0 <= tower.radius <= 1000.0
  spec excess = 2.0 * (hoop.radius - tower.radius)
  claim if is_ordinary and excess <= 4.949 { result }
  claim if is_ordinary and excess >= 5.051 { not result }

  width_of(hoop) <= widest_snug_fit(tower)
}

// The towers that have a ring, by their places in the course.
pub fn ringed_towers(rings: [Ring]) -> Set<Int> {
  claim every tower: Int {
    result.has(tower) == (any ring in rings { ring.stage == :scored(tower) })
  }

  // No ring is counted twice.
  claim result.size <= rings.size

  var towers = Set<Int>()
  for ring in rings {
    if ring.stage is :scored(tower) { towers.add(tower) }
  }

  towers
}

// One star for any spire, two for all of them, and three if each has a snug ring.
pub fn stars_for(course: Course, rings: [Ring]) -> Stars {
  claim (result >= 1) == (any ring in rings { ring.stage is :scored(_) })
  claim (result >= 2)
    == (result >= 1 and every tower in 0..course.towers.size {
      any ring in rings { ring.stage == :scored(tower) }
    })

  claim (result == 3)
    == (result >= 1 and every i, tower in course.towers {
      any ring in rings { ring.stage == :scored(i) and is_snug(ring.hoop, tower) }
    })

  // One ring never counts for two spires.
  claim if result >= 2 { course.towers.size <= rings.size }

  if not rings.any(ring => ring.stage is :scored(_)) { return 0 }
  var stars: Stars = 3
  for i, tower in course.towers {
    if not rings.any(ring => ring.stage == :scored(i)) { return 1 }
    if not rings.any(ring => ring.stage == :scored(i) and is_snug(ring.hoop, tower)) { stars = 2 }
  }

  proof pigeonhole(
    range_list(0, course.towers.size),
    i => Stage.scored(i),
    rings.map(ring => ring.stage),
  )
  stars
}

// An offset is in meters from the middle of a tower, and is negative for a ring that fell short.
pub type Outcome =
  | snug
  | loose(excess: F64)
  | too_narrow
  | clipped(offset: F64)
  | too_low
  | hit_tower
  | hit_rock
  | missed(offset: F64)

pub fn outcome_of(ring: Ring, course: Course) -> Outcome {
  // The player is told that a ring is on a spire just when it has scored.
  claim (result is :snug | :loose(_)) == (ring.stage is :scored(_))

  // A ring is said to have come down only if it did, and a rock is blamed only if it was touched.
  claim if ring.has_ended() { (result is :missed(_)) == (ring.stage == :grounded) }
  claim if result == :hit_rock and course.is_touched_by(ring.hoop) {
    any rock in course.rocks { ring.hoop.touches(rock) }
  }

  hoop = ring.hoop
  if ring.stage is :scored(index) {
    tower = course.towers[index]
    return if is_snug(hoop, tower) {
      :snug
    } else {
      :loose(width_of(hoop) - widest_snug_fit(tower))
    }
  }

  if ring.stage == :broken { return cause_of_break(hoop, course) }
  nearest =
    course.towers.min_by(tower => (hoop.x - tower.x).abs()) else panic("every level has a tower")
  :missed(hoop.x - nearest.x)
}

fn cause_of_break(hoop: Hoop, course: Course) -> Outcome {
  struck = course.towers.first_where(tower => tower.is_touched_by(hoop)) else return :hit_rock

  // A ring whose tilt is lost in the thickness of its smoke is as good as flat.
  if hoop.upper_edge().y - hoop.y > smoke_radius { return :too_low }

  // A ring's middle can be just below the rim that it grazes, so the top of its smoke decides.
  if hoop.y + smoke_radius < struck.height { return :hit_tower }
  if width_of(hoop) <= narrowest_fit(struck) { :too_narrow } else { :clipped(hoop.x - struck.x) }
}

// Where a ring met the stone that broke it, or came down.
pub fn place_of_loss(ring: Ring, course: Course) -> Point? {
  claim if ring.is_judged_rightly(course) {
    (result is not none) == (ring.stage is :broken | :grounded)
  }

  match ring.stage {
    :broken => course.contact_with(ring.hoop)
    :grounded => Point { x: ring.hoop.x, y: ring.hoop.y }
    else => none
  }
}
