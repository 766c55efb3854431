// A volley in the air. The claims here are the rules of the game.
import ./course { Course }
import ./ring { Ring, Stage }
import ./volley { Volley }
import ./vortex

pub const ticks_between_hiccups = 45

pub type Flight {
  pub readonly course: Course,
  pub readonly volley: Volley,
  pub readonly tick: Size,
  // These are in the order of their hiccups, and none is ever removed.
  pub readonly rings: List<Ring>,
}
  // Each hiccup has made exactly one ring, and there are at most three.
  claim @rings.size == min(@tick / ticks_between_hiccups + 1, @volley.puffs.size)
  claim @rings.size <= 3
  // A ring has spin, and so pulls on the others, for just as long as it flies.
  claim every ring in @rings { (ring.vortex.spin > 0) == (ring.stage == :flying) }
  // While it flies, it's the same size in the sky as in the flow.
  claim every ring in @rings {
    if ring.stage == :flying { identical(ring.hoop.radius, ring.vortex.radius) }
  }
  // A ring that has scored surrounds its spire, and touches no stone.
  claim every ring in @rings {
    if ring.stage is :scored(tower) {
      0 <= tower < @course.towers.size
        and @course.towers[tower].is_ringed_by(ring.hoop)
        and not @course.is_touched_by(ring.hoop)
    }
  }
  // A ring breaks only on stone, and any other ending suits the place where it lies.
  claim every ring in @rings {
    if ring.stage == :broken { @course.is_touched_by(ring.hoop) }
  }
  claim every ring in @rings {
    if ring.has_ended() { ring.is_judged_rightly(@course) }
  }

// A flight begins with its first hiccup.
pub fn Flight.new(course: Course, volley: Volley) -> Flight {
  Flight { course, volley, tick: 0, rings: [Ring(volley.puffs[0], volley.angle())] }
}

pub fn Flight.is_over(self) -> Bool {
  @rings.size == @volley.puffs.size and @rings.all(ring => ring.has_ended())
}

pub fn Flight.step(edit self) {
  claim @tick == old @tick + 1 and @rings.size >= old @rings.size
  claim identical(@course, old @course) and identical(@volley, old @volley)
  claim follows(old @rings, @rings, @course, @volley)

  // A new ring is made from the next puff.
  claim every i in old @rings.size..@rings.size {
    identical(@rings[i], Ring(@volley.puffs[i], @volley.angle()))
  }

  // Every live ring goes where the flow of all the rings takes it. So the one in the lead widens,
  // and the one at the back narrows.
  spec vortices = (old @rings).map(ring => ring.vortex)
  claim every i, was in old @rings {
    if was.stage == :flying {
      @rings[i].has_flown(was.hoop, vortex.advanced(vortices)[i], @volley.angle(), @course)
    }
  }

  claim every i, was in old @rings {
    if was.stage == :flying and @rings[i].stage != :broken {
      vortex.feels_the_others(vortices, i, @rings[i].hoop.radius)
    }
  }

  // Even as it breaks, the leader doesn't narrow, and the last ring doesn't widen.
  claim every i, was in old @rings {
    if was.stage == :flying {
      vortex.yields_to_the_others(vortices, i, @rings[i].hoop.radius)
    }
  }

  // Every live ring weakens.
  claim every i, was in old @rings {
    if was.stage == :flying { @rings[i].vortex.spin < was.vortex.spin }
  }

  // A spent ring never flies again, and keeps the size that it stalled at, even as it breaks.
  claim every i, was in old @rings {
    if was.stage != :flying {
      @rings[i].stage != :flying
        and is_kept(was.hoop.radius, @rings[i].hoop.radius, @rings[i].stage)
    }
  }

  // Each ring that moves is judged by where it gets to.
  claim every i, was in old @rings { was.has_ended() or @rings[i].is_judged_rightly(@course) }

  // A ring that moves onto stone breaks.
  claim every i, was in old @rings {
    if not was.has_ended() and @course.is_touched_by(@rings[i].hoop) { @rings[i].stage == :broken }
  }

  // A ring that's still whole has met no stone on its way, even between ticks.
  claim every i, was in old @rings {
    was.has_ended()
      or @rings[i].stage == :broken
      or @course.is_clear_between(was.hoop, @rings[i].hoop)
  }

  // A ring that settles around a spire, clear of all stone, scores.
  claim every i, was in old @rings {
    if not was.has_ended() and @course.is_cleanly_ringed_by(@rings[i].hoop) {
      @rings[i].stage is :scored(_)
    }
  }

  // A ring that has sunk to a spire's foot, with the spire inside it, doesn't slip past, or sink as
  // it breaks.
  claim every i, was in old @rings {
    if was.stage is :sinking(_)
        and any tower in @course.towers { tower.would_be_ringed_by(was.hoop) } {
      is_kept(was.hoop.y, @rings[i].hoop.y, @rings[i].stage)
    }
  }

  // A ring that has ended never changes, so it can't score twice, or score after it has broken.
  claim every i, was in old @rings {
    if was.has_ended() { identical(@rings[i], was) }
  }

  angle = @volley.angle()
  next = vortex.advanced(@rings.map(ring => ring.vortex))
  var rings = List.filled_by(@rings.size, i => @rings[i].stepped(next[i], angle, @course))
  prove every i, was in @rings {
    if was.stage == :flying {
      vortex.yields_to_the_others(vortices, i, rings[i].hoop.radius)
    }
  }

  @tick += 1
  if @tick == rings.size * ticks_between_hiccups and @volley.puffs.get(rings.size) is some(puff) {
    rings.push(Ring(puff, angle))
  }

  @rings = rings
}

// A ring breaks partway through a tick, and no sum can go partway from an infinite length.
spec fn is_kept(was: F64, now: F64, stage: Stage) -> Bool {
  if stage != :broken { identical(now, was) } else if was.is_finite() { now == was } else { true }
}

// Whether `after` is `before`, one tick later. This carries the rules over to a recorded flight.
pub spec fn follows(before: [Ring], after: [Ring], course: Course, volley: Volley) -> Bool {
  opaque

  vortices = before.map(ring => ring.vortex)
  before.size <= after.size <= volley.puffs.size
    and (every i in before.size..after.size {
      identical(after[i], Ring(volley.puffs[i], volley.angle()))
    })
    and (every i, was in before {
      identical(after[i], was.stepped(vortex.advanced(vortices)[i], volley.angle(), course))
    })
    and (every i, was in before {
      if was.has_ended() { identical(after[i], was) } else { after[i].is_judged_rightly(course) }
    })
    and (every i, was in before {
      was.has_ended()
        or after[i].stage == :broken
        or course.is_clear_between(was.hoop, after[i].hoop)
    })
    and every i, was in before {
      if was.stage == :flying {
        after[i].vortex.spin < was.vortex.spin
          and after[i].has_flown(was.hoop, vortex.advanced(vortices)[i], volley.angle(), course)
          and vortex.yields_to_the_others(vortices, i, after[i].hoop.radius)
          and (after[i].stage == :broken
            or vortex.feels_the_others(vortices, i, after[i].hoop.radius))
      }
    }
}
