// The life of one ring. It flies along the dragon's line until its spin is gone, and then it tips
// flat and sinks. It ends on a spire, on the ground, or against stone.
import math { pi }
import ./course { Course }
import ./foot { is_around_axis, stop_at_foot }
import ./shapes { Hoop, Point }
import ./volley { Puff }
import ./vortex { Vortex, tick_seconds }

pub const mouth = Point { x: 0.0, y: 32.0 }

const tipping_ticks = 70
pub type TicksTipped = Int where 0 <= it <= tipping_ticks

// In meters a second.
const sinking_speed = 15.0

pub type Stage = flying | sinking(ticks: TicksTipped) | scored(tower: Int) | broken | grounded

pub data Ring { vortex: Vortex, hoop: Hoop, stage: Stage }

pub fn Ring.new(puff: Puff, angle: F64) -> Ring {
  // A ring leaves the mouth as wide as its dial says, and a stronger one lives longer.
  claim result.stage == :flying and result.vortex.along == 0.0
  claim (2.0 * result.hoop.radius - F64(puff.size) / 10.0).abs() <= 0.001
  claim result.vortex.radius == result.hoop.radius
  claim result.vortex.spin == 350 + 2 * puff.strength

  vortex = Vortex { along: 0.0, radius: puff.radius(), spin: 350 + 2 * puff.strength }
  Ring { vortex, hoop: hoop_on_line(vortex, angle), stage: :flying }
}

pub fn Ring.has_ended(self) -> Bool {
  // The claims that an ended ring never changes rest on this.
  claim result or @stage is :flying | :sinking(_)

  @stage is :scored(_) | :broken | :grounded
}

pub fn point_on_line(along: F64, angle: F64) -> Point {
  Point { x: mouth.x + along * angle.cos(), y: mouth.y + along * angle.sin() }
}

fn hoop_on_line(vortex: Vortex, angle: F64) -> Hoop {
  center = point_on_line(vortex.along, angle)
  Hoop { x: center.x, y: center.y, radius: vortex.radius, tilt: angle + pi / 2.0 }
}

// Whether the ring has gone from `start` to this vortex's place and size, both in the flow and in
// the sky, or as far toward them as the stone allows.
pub spec fn Ring.has_flown(self, start: Hoop, vortex: Vortex, angle: F64, course: Course) -> Bool {
  opaque

  identical(@vortex.along, vortex.along)
    and identical(@vortex.radius, vortex.radius)
    and identical(@hoop, course.stop_between(start, hoop_on_line(vortex, angle)))
}

// A spent ring falls faster, and catches more of the wind, as it tips flat.
fn sunk(hoop: Hoop, ticks: TicksTipped, angle: F64, wind: F64) -> Hoop {
  // Only a ring that's exactly flat can score, and only in the meter above a spire's foot. So a
  // ring has to end up flat, and must never fall that meter in one tick.
  claim if ticks == tipping_ticks and angle.abs() <= 1.0 { result.tilt == 0.0 }
  claim if hoop.y.abs() <= 1000.0 { hoop.y - result.y <= 0.2 }

  share = F64(ticks) / F64(tipping_ticks)
  flatness = share * share * (3.0 - 2.0 * share)
  Hoop {
    x: hoop.x + wind * flatness * tick_seconds,
    y: hoop.y - sinking_speed * flatness * tick_seconds,
    radius: hoop.radius,
    tilt: (angle + pi / 2.0) * (1.0 - flatness),
  }
}

fn Ring.moved(self, next: Vortex, angle: F64, course: Course) -> Ring {
  if @stage is :sinking(ticks) {
    hoop = stop_at_foot(course, @hoop, sunk(@hoop, ticks, angle, course.wind))
    return Ring { ..self, hoop, stage: :sinking(min(ticks + 1, tipping_ticks)) }
  }

  stage: Stage = if next.spin > 0 { :flying } else { :sinking(0) }
  Ring { vortex: next, hoop: hoop_on_line(next, angle), stage }
}

// Where a ring has to be at each stage. No place suits two of these cases, so the rule runs both
// ways: a ring scores just when it's cleanly around a spire, and breaks just when it's on stone.
pub spec fn Ring.is_judged_rightly(self, course: Course) -> Bool {
  opaque

  is_on_stone = course.is_touched_by(@hoop)
  is_clear = not is_on_stone and every tower in course.towers { not tower.is_ringed_by(@hoop) }
  match @stage {
    :scored(tower) => course.is_first_ringed(tower, @hoop) and not is_on_stone
    :broken => is_on_stone
    :grounded => is_clear and @hoop.is_on_ground()
    :flying | :sinking(_) => is_clear and not @hoop.is_on_ground()
  }
}

// Stone is checked first, so a ring that surrounds one spire and touches another doesn't score.
fn ending_at(hoop: Hoop, course: Course) -> Stage? {
  if course.is_touched_by(hoop) { return :broken }
  if course.tower_ringed_by(hoop) is some(tower) { return :scored(tower) }
  if hoop.is_on_ground() { :grounded } else { none }
}

// The ring one tick later. `next` is where the flow of all the rings takes it, if it's flying.
pub fn Ring.stepped(self, next: Vortex, angle: F64, course: Course) -> Ring {
  claim @has_ended() or result.is_judged_rightly(course)
  claim if @stage == :flying { result.has_flown(@hoop, next, angle, course) }
  claim @has_ended() or result.stage == :broken or course.is_clear_between(@hoop, result.hoop)

  // A spent ring tips further at every tick, until it's flat.
  claim if @stage is :sinking(ticks) and not result.has_ended() {
    result.stage == :sinking(min(ticks + 1, tipping_ticks))
  }

  // Then it stays flat, and comes down unless it has room at a spire's foot, or gets to one.
  spec is_level = @stage == :sinking(tipping_ticks) and result.stage != :broken
  spec has_room = any tower in course.towers { tower.would_be_ringed_by(@hoop) }
  claim if is_level and angle.abs() <= 1.0 { result.hoop.tilt == 0.0 }
  claim if is_level and not has_room and @hoop.y.abs() <= 1000.0 {
    @hoop.y - result.hoop.y <= 0.2
      and (@hoop.y - result.hoop.y >= 0.1
        or any tower in course.towers { result.hoop.y == tower.height <= @hoop.y })
  }

  // A ring with a tower inside it doesn't sink past the spire's foot unjudged.
  claim if @stage is :sinking(_) and result.stage != :broken {
    every tower in course.towers {
      if is_around_axis(@hoop, tower) { not (result.hoop.y < tower.height < @hoop.y) }
    }
  }

  if @has_ended() { return self }
  var ring = @moved(next, angle, course)

  // Stopping at a foot only ever shortens a fall.
  prove if @stage is :sinking(_) and not has_room and @hoop.y.abs() <= 1000.0 {
    @hoop.y - ring.hoop.y <= 0.2
  }

  ring.hoop = course.stop_between(@hoop, ring.hoop)
  stage = ending_at(ring.hoop, course) else return ring
  Ring { vortex: Vortex { ..ring.vortex, spin: 0 }, hoop: ring.hoop, stage }
}
