import ./course { Tower }

const three_towers = Course {
  towers: [
    Tower { x: 30.0, height: 10.0, radius: 1.0 },
    Tower { x: 42.0, height: 20.0, radius: 1.0 },
    Tower { x: 54.0, height: 15.0, radius: 1.0 },
  ],
}

test "twins leapfrog twice, and the second ring goes through first" {
  twin = Puff { size: 80, strength: 70 }
  replay = Replay(Course { towers: [] }, Volley { direction: 0, puffs: [twin, twin] })
  expect replay.events[..4].map(event => (event.kind, event.ring))
    == [(:hiccup, 0), (:hiccup, 1), (:pass, 1), (:pass, 0)]
  expect replay.leapfrogs() == 2
}

test "each puff has one hiccup and one ending, and the last frame lasts" (volley: Volley) {
  replay = Replay(three_towers, volley)
  expect replay.final_rings().size == volley.puffs.size
  expect replay.rings_at(replay.last_tick() + 500) == replay.final_rings()
  for ring in 0..volley.puffs.size {
    own = replay.events.filter(event => event.ring == ring and event.kind != :pass)
    expect own.map(event => event.kind) == [:hiccup, :ending]
    expect own[0].tick == 45 * ring
    expect replay.rings_at(own[1].tick)[ring].has_ended()
    expect not replay.rings_at(own[1].tick - 1)[ring].has_ended()
  }
}

test "no lone puff flies past the lone reach" (puff: Puff) { expect reach_of(puff) <= lone_reach }

test "leapfrogging carries a ring farther than any lone puff" {
  // The spins from 550 down to 1 add up to 151,525, and 151,525 × 0.145 / 3 / 100 is 73.237.
  expect (lone_reach - 73.237).abs() < 0.001

  (count, beyond) = each((2, 85.0), (3, 100.0))
  puffs = List.filled(count, Puff { size: 60, strength: 100 })
  replay = Replay(Course { towers: [] }, Volley { direction: 0, puffs })
  expect replay.leapfrogs() > 0 and replay.final_rings().any(ring => ring.hoop.x > beyond)
}
