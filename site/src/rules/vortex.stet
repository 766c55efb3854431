// How smoke rings that share one line move each other. Distances are in meters.
//
// A ring of radius R stirs the air around it. At a radius r, and a gap z along the line, the
// stream function of that air is taken to be
//
//     spin · r² R² / (z² + r² + R²)^(3/2)
//
// That is a smoothed form of a real vortex ring's field. It stays finite when two rings meet, and
// it is the same with r and R swapped, so what one ring loses in width the other gains. Nothing
// here mentions leapfrogging, which follows from the formula.
part proofs/vortex

pub const ticks_per_second = 100
pub const tick_seconds = 1.0 / F64(ticks_per_second)

// These two were tuned by eye, so that a pair of rings changes places once or twice in a flight.
const own_drive = 0.145
const mutual_drive = 0.22

// Two strong rings could otherwise squeeze a weak one until it had no hole.
const tightest_radius = 1.2

// In one tick a ring moves less than the thickness of its smoke.
const top_speed = 95.0

// A ring loses one spin at every tick, so its spin is also the time that it has left to live.
pub type Spin = Int where 0 <= it <= 1000

pub data Vortex { along: F64, radius: F64, spin: Spin }

// The speed of the air, along the line and away from it, in meters a second.
data Flow { forward: F64, outward: F64 }

// The flow that `source` makes where `target` is.
fn pull(source: Vortex, target: Vortex) -> Flow {
  // A live ring widens a ring that is ahead of it, and narrows one that is behind.
  spec is_ordinary =
    source.spin > 0 and 0.1 <= source.radius <= 50.0 and 0.1 <= target.radius <= 50.0
  claim if is_ordinary and 0.001 <= target.along - source.along <= 500.0 { result.outward > 0.0 }
  claim if is_ordinary and -500.0 <= target.along - source.along <= -0.001 { result.outward < 0.0 }

  // Between rings of the game's sizes, a pull is never huge, nor so faint that it rounds away.
  spec lead = target.along - source.along
  spec is_in_range =
    1.2 <= source.radius <= 20.0 and 1.2 <= target.radius <= 20.0 and lead.abs() <= 260.0
  claim if is_in_range { result.outward.abs() <= 250.0 }
  claim if is_in_range { result.forward.abs() <= 1e9 }
  claim if is_in_range and source.spin == 0 { result.outward == 0.0 }
  claim if is_in_range and source.spin > 0 and lead >= 0.04 { result.outward >= 5e-13 }
  claim if is_in_range and source.spin > 0 and lead <= -0.04 { result.outward <= -5e-13 }

  gap = target.along - source.along
  source_squared = source.radius * source.radius
  target_squared = target.radius * target.radius
  spread = gap * gap + source_squared + target_squared
  force = mutual_drive * F64(source.spin) * source_squared / (spread * spread * spread.sqrt())
  Flow {
    forward: force * (2.0 * spread - 3.0 * target_squared),
    outward: force * 3.0 * target.radius * gap,
  }
}

// A ring drives itself along, faster when it is narrow, and every other ring adds its pull.
fn flow_at(vortices: [Vortex], index: Int) -> Flow {
  claim identical(result, flow_from(vortices, index, vortices.size))

  spec is_in_range = are_nearly_in_range(vortices)
  spec is_first = is_in_range and leads_by(vortices, index, 0.04, 260.0)
  spec is_last = is_in_range and leads_by(vortices, index, -260.0, -0.04)
  claim if is_in_range { result.outward.abs() <= 900.0 }
  claim if is_in_range { result.forward.abs() <= 1e10 }
  claim if is_first { result.outward >= 4e-13 }
  claim if is_last { result.outward <= -4e-13 }

  // By itself, a live ring drives forward.
  claim if is_in_range and vortices.size == 1 and vortices[index].spin > 0 {
    result.forward >= 0.007
  }

  target = vortices[index]
  var flow = Flow { forward: own_drive * F64(target.spin) / target.radius, outward: 0.0 }
  for other, source in vortices {
    invariant if is_in_range { flow.outward.abs() <= 260.0 * F64(other) }
    invariant if is_in_range { flow.forward.abs() <= 2e9 * F64(other + 1) }
    invariant if is_first { flow.outward >= 0.0 }
    invariant if is_last { flow.outward <= 0.0 }
    invariant every i in 0..other {
      if is_first and i != index and vortices[i].spin > 0 { flow.outward >= 4e-13 }
    }

    invariant every i in 0..other {
      if is_last and i != index and vortices[i].spin > 0 { flow.outward <= -4e-13 }
    }

    if other == index { continue }
    added = pull(source, target)
    flow.forward += added.forward
    flow.outward += added.outward
  }

  flow
}

// A ring that has no spin left has dropped out of the line, so the flow there passes it by.
fn Vortex.carried(self, flow: Flow, seconds: F64) -> Vortex {
  spec is_whole_tick = seconds == 0.01 and @spin > 0 and 1.2 <= @radius <= 15.0
  claim if is_whole_tick and 4e-13 <= flow.outward <= 900.0 { result.radius > @radius }
  claim if is_whole_tick and -900.0 <= flow.outward <= -4e-13 {
    result.radius < @radius or result.radius == 1.2
  }

  // Up to its top speed, a ring goes along the line as fast as the flow does.
  claim if is_whole_tick and -5.0 <= @along <= 250.0 and flow.forward.abs() <= 95.0 {
    (result.along - @along - flow.forward / 100.0).abs() <= 1e-9
  }

  if @spin == 0 { return self }
  Vortex {
    along: @along + flow.forward.clamp(-top_speed, top_speed) * seconds,
    radius: max(@radius + flow.outward * seconds, tightest_radius),
    spin: @spin,
  }
}

fn Vortex.aged(self) -> Vortex { Vortex { ..self, spin: max(@spin - 1, 0) } }

// Moves the rings on by one tick, by the midpoint method.
pub fn advanced(vortices: [Vortex]) -> List<Vortex> {
  claim result.size == vortices.size
  claim every i in 0..vortices.size { result[i].spin == max(vortices[i].spin - 1, 0) }

  // Each ring goes where the flow of all the rings takes it.
  claim every i, was in vortices {
    identical(
      result[i],
      was.carried(flow_from(at_half_tick(vortices), i, vortices.size), 0.01).aged(),
    )
  }

  claim every i in 0..vortices.size { feels_the_others(vortices, i, result[i].radius) }

  // A lone ring flies away from the dragon.
  claim if vortices.size == 1 and are_in_range(vortices) and vortices[0].spin > 0 {
    result[0].along > vortices[0].along
  }

  halfway = at_half_tick(vortices)
  List.filled_by(vortices.size, i => vortices[i].carried(flow_at(halfway, i), tick_seconds).aged())
}

fn at_half_tick(vortices: [Vortex]) -> List<Vortex> {
  claim result.size == vortices.size
  spec is_in_range = are_in_range(vortices)
  claim every i, was in vortices { result[i].spin == was.spin }
  claim every i, was in vortices {
    if is_in_range { (result[i].along - was.along).abs() <= 0.476 }
  }

  claim if is_in_range { are_nearly_in_range(result) }

  // Half a tick is too short to lose a lead of a meter.
  claim every i in 0..vortices.size {
    if is_in_range and leads_by(vortices, i, 1.0, 256.0) { leads_by(result, i, 0.04, 260.0) }
  }

  claim every i in 0..vortices.size {
    if is_in_range and leads_by(vortices, i, -256.0, -1.0) { leads_by(result, i, -260.0, -0.04) }
  }

  halfway = List.filled_by(
    vortices.size,
    i => vortices[i].carried(flow_at(vortices, i), tick_seconds / 2.0),
  )
  prove every i, was in vortices { halfway[i].spin == was.spin }
  prove every i, was in vortices {
    if is_in_range { is_near(was.along, halfway[i].along) }
  }

  prove every i, first in vortices {
    every j, second in vortices {
      if is_in_range {
        keeps_lead(first.along - second.along, halfway[i].along - halfway[j].along)
      }
    }
  } by {
    lead_survives(first.along, second.along, halfway[i].along, halfway[j].along)
  }

  halfway
}

// A ring's own drive, with the pulls of the first `count` rings added in.
spec fn flow_from(vortices: [Vortex], index: Int, count: Int) -> Flow {
  require 0 <= index < vortices.size, 0 <= count <= vortices.size

  target = vortices[index]
  if count == 0 {
    return Flow { forward: own_drive * F64(target.spin) / target.radius, outward: 0.0 }
  }

  rest = flow_from(vortices, index, count - 1)
  if count - 1 == index { return rest }
  last = pull(vortices[count - 1], target)
  Flow { forward: rest.forward + last.forward, outward: rest.outward + last.outward }
}

// What the player sees of the pulls, in a ring's radius a tick later. The ring in the lead has
// widened, and the one at the back has narrowed, unless it's as tight as it can be.
pub spec fn feels_the_others(vortices: [Vortex], index: Int, radius: F64) -> Bool {
  opaque

  require 0 <= index < vortices.size

  if not are_in_range(vortices) { return true }
  was = vortices[index].radius
  (if leads_by(vortices, index, 1.0, 256.0) { radius > was })
    and (if leads_by(vortices, index, -256.0, -1.0) { radius < was or radius == 1.2 })
}

// What's left of that if stone stops a ring partway through the tick. The ring in the lead hasn't
// narrowed, and the one at the back hasn't widened.
pub spec fn yields_to_the_others(vortices: [Vortex], index: Int, radius: F64) -> Bool {
  opaque

  require 0 <= index < vortices.size

  if not are_in_range(vortices) { return true }
  was = vortices[index].radius
  (if leads_by(vortices, index, 1.0, 256.0) { radius >= was })
    and (if leads_by(vortices, index, -256.0, -1.0) { radius <= was })
}

// Whether a ring is live and has live company, all of which it leads by `least` to `most` meters.
pub spec fn leads_by(vortices: [Vortex], index: Int, least: F64, most: F64) -> Bool {
  require 0 <= index < vortices.size

  vortices[index].spin > 0
    and (any i, other in vortices { i != index and other.spin > 0 })
    and every i, other in vortices {
      if i != index and other.spin > 0 { least <= vortices[index].along - other.along <= most }
    }
}

// The proofs allow for rounding, so they need limits. A test checks that flights keep to these.
pub fn are_in_range(vortices: [Vortex]) -> Bool {
  vortices.size <= 3
    and vortices.all(ring => 1.2 <= ring.radius <= 15.0 and -5.0 <= ring.along <= 250.0)
}
