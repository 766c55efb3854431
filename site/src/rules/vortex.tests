fn ring_at(along: F64, radius: F64 = 4.0, spin: Spin = 500) -> Vortex {
  Vortex { along, radius, spin }
}

fn after(ticks: Int, start: [Vortex]) -> List<Vortex> {
  var vortices: List<Vortex> = start
  for _ in 0..ticks { vortices = advanced(vortices) }
  vortices
}

// The formula at the top of vortex.stet.
fn stream(source: Vortex, along: F64, radius: F64) -> F64 {
  spread = (along - source.along).powi(2) + radius.powi(2) + source.radius.powi(2)
  0.22 * F64(source.spin) * (radius * source.radius).powi(2) / spread.sqrt().powi(3)
}

test "a pull is the slope of the stream function" (gap: i8, first: u8, second: u8, spin: Spin) {
  source = ring_at(3.0, radius: 1.2 + F64(first) / 25.0, spin: spin)
  (along, radius) = (3.0 + F64(gap) / 5.0, 1.2 + F64(second) / 25.0)
  across = stream(source, along, radius + 1e-5) - stream(source, along, radius - 1e-5)
  ahead = stream(source, along + 1e-5, radius) - stream(source, along - 1e-5, radius)

  flow = pull(source, ring_at(along, radius: radius))
  expect (flow.forward - across / 2e-5 / radius).abs() < 1e-6
  expect (flow.outward + ahead / 2e-5 / radius).abs() < 1e-6
}

test "a lone ring keeps its size, and stops when its spin is gone" {
  ring = after(600, [ring_at(0.0)])[0]
  expect ring.radius == 4.0 and ring.spin == 0

  // The spins from 500 down to 1 add up to 125,250, and 125,250 × 0.145 / 4 / 100 is 45.403.
  expect (ring.along - 45.403).abs() < 0.001
}

test "the trailing ring narrows and speeds through, while the leader widens and slows" {
  var pair: List<Vortex> = [ring_at(7.0), ring_at(0.0)]
  while pair[1].along < pair[0].along and pair[0].spin > 0 { pair = advanced(pair) }

  expect pair[1].along >= pair[0].along
  expect pair[1].radius < 3.0 and pair[0].radius > 5.0
  lone_speed = flow_at([ring_at(0.0, spin: pair[0].spin)], 0).forward
  expect flow_at(pair, 0).forward < lone_speed < flow_at(pair, 1).forward
}

test "a pair takes turns in the lead, and both rings outrun a lone one" {
  start = [ring_at(6.0), ring_at(0.0)]
  early = after(60, start)
  later = after(200, start)
  expect early[1].along > early[0].along and later[0].along > later[1].along

  end = after(500, start)
  expect end[0].along > 6.0 + 50.0 and end[1].along > 50.0
}

test "rings of equal spin trade their area, and keep its total" {
  trio = after(each(50, 200, 500), [ring_at(14.0), ring_at(7.0), ring_at(0.0)])
  expect (trio.sum(ring => ring.radius * ring.radius) - 48.0).abs() < 0.1
}

test "each of three rings feels each of the others, down to their last spin" {
  (source, target) = (each(0..3), each(0..3))
  if source == target { return }
  var trio = [ring_at(60.0), ring_at(30.0, radius: 6.0), ring_at(0.0, radius: 3.0)]
  trio[source].spin = 1
  with_source = advanced(trio)[target]
  trio[source].spin = 0
  without_source = advanced(trio)[target]
  expect with_source.along != without_source.along and with_source.radius != without_source.radius
}

test "a spent ring neither pulls nor is pulled" {
  spent = ring_at(10.0, spin: 0)
  expect after(300, [spent, ring_at(0.0)]) == [spent, after(300, [ring_at(0.0)])[0]]
}

test "two rings in the very same place travel on together" {
  pair = after(100, [ring_at(0.0), ring_at(0.0)])
  expect pair[0] == pair[1] and pair[0].radius == 4.0 and 0.0 < pair[0].along < 50.0
}

test "a ring that is squeezed hard keeps its hole, and moves under a meter in a tick" {
  var trio: List<Vortex> = [
    ring_at(2.0, radius: 3.0),
    ring_at(2.0, radius: 3.0),
    ring_at(0.0, radius: 1.3),
  ]
  for _ in 0..20 {
    next = advanced(trio)
    expect next[2].radius >= 1.2 and next[2].along - trio[2].along < 1.0
    trio = next
  }
}
