// Why the midpoint method sees the rings in the order that they began the tick in.
part of vortex

// Where rings that were in range can be after half a tick.
spec fn are_nearly_in_range(vortices: [Vortex]) -> Bool {
  vortices.size <= 3
    and every ring in vortices { 1.2 <= ring.radius <= 20.0 and -6.0 <= ring.along <= 251.0 }
}

// At its top speed, a ring goes 0.475 m in half a tick.
spec fn is_near(was: F64, now: F64) -> Bool {
  -5.0 <= was <= 250.0 and -6.0 <= now <= 251.0 and (now - was).abs() <= 0.476
}

spec fn keeps_lead(was: F64, now: F64) -> Bool {
  (if was >= 1.0 { 0.04 <= now <= 260.0 }) and (if was <= -1.0 { -260.0 <= now <= -0.04 })
}

proof fn lead_survives(first: F64, second: F64, first_now: F64, second_now: F64) {
  claim if is_near(first, first_now) and is_near(second, second_now) {
    keeps_lead(first - second, first_now - second_now)
  }
}
