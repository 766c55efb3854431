// How smoke rings that share one line move each other. Distances are in meters.
//
// A ring of radius R stirs the air around it. At a radius r, and a gap z along the line, the
// stream function of that air is taken to be
//
//     spin · r² R² / (z² + r² + R²)^(3/2)
//
// That is a smoothed form of a real vortex ring's field. It stays finite when two rings meet, and
// it is the same with r and R swapped, so what one ring loses in width the other gains. Nothing
// here mentions leapfrogging, which follows from the formula.

pub const ticks_per_second = 100
pub const tick_seconds = 1.0 / F64(ticks_per_second)

// These two were tuned by eye, so that a pair of rings changes places once or twice in a flight.
const own_drive = 0.145
const mutual_drive = 0.22

// Two strong rings could otherwise squeeze a weak one until it had no hole.
const tightest_radius = 1.2

// In one tick a ring moves less than the thickness of its smoke, so it can't skip through a stone.
const top_speed = 95.0

// A ring loses one spin at every tick, so its spin is also the time that it has left to live.
pub type Spin = Int where 0 <= it <= 1000

pub data Vortex { along: F64, radius: F64, spin: Spin }

// The speed of the air, along the line and away from it, in meters a second.
data Flow { forward: F64, outward: F64 }

// The flow that `source` makes where `target` is.
fn pull(source: Vortex, target: Vortex) -> Flow {
  // A live ring widens a ring that is ahead of it, and narrows one that is behind.
  spec is_ordinary =
    source.spin > 0 and 0.1 <= source.radius <= 50.0 and 0.1 <= target.radius <= 50.0
  claim if is_ordinary and 0.001 <= target.along - source.along <= 500.0 { result.outward > 0.0 }
  claim if is_ordinary and -500.0 <= target.along - source.along <= -0.001 { result.outward < 0.0 }

  gap = target.along - source.along
  source_squared = source.radius * source.radius
  target_squared = target.radius * target.radius
  spread = gap * gap + source_squared + target_squared
  force = mutual_drive * F64(source.spin) * source_squared / (spread * spread * spread.sqrt())
  Flow {
    forward: force * (2.0 * spread - 3.0 * target_squared),
    outward: force * 3.0 * target.radius * gap,
  }
}

// A ring drives itself along, faster when it is narrow, and every other ring adds its pull.
fn flow_at(vortices: [Vortex], index: Int) -> Flow {
  target = vortices[index]
  var flow = Flow { forward: own_drive * F64(target.spin) / target.radius, outward: 0.0 }
  for other, source in vortices {
    if other == index { continue }
    added = pull(source, target)
    flow.forward += added.forward
    flow.outward += added.outward
  }

  flow
}

// A ring that has no spin left has dropped out of the line, so the flow there passes it by.
fn Vortex.carried(self, flow: Flow, seconds: F64) -> Vortex {
  if @spin == 0 { return self }
  Vortex {
    along: @along + flow.forward.clamp(-top_speed, top_speed) * seconds,
    radius: max(@radius + flow.outward * seconds, tightest_radius),
    spin: @spin,
  }
}

fn Vortex.aged(self) -> Vortex { Vortex { ..self, spin: max(@spin - 1, 0) } }

// Moves the rings on by one tick, by the midpoint method.
pub fn advanced(vortices: [Vortex]) -> List<Vortex> {
  claim result.size == vortices.size
  claim every i in 0..vortices.size { result[i].spin == max(vortices[i].spin - 1, 0) }

  halfway = List.filled_by(
    vortices.size,
    i => vortices[i].carried(flow_at(vortices, i), tick_seconds / 2.0),
  )
  List.filled_by(vortices.size, i => vortices[i].carried(flow_at(halfway, i), tick_seconds).aged())
}
