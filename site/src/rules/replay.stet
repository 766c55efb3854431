// A whole flight, worked out ahead of time. The page only plays it back, so the frame rate can't
// change a result, and a forecast can't disagree with the flight that follows it.
import ./course { Course }
import ./flight { Flight }
import ./ring { Ring }
import ./verdict { Stars, stars_for }
import ./volley { Puff, Volley, smallest_size, strongest }
import ./vortex { tick_seconds }

// `pass` is a ring going through the one ahead of it.
pub type EventKind = hiccup | pass | ending

pub data Event { tick: Int, ring: Int, kind: EventKind }

pub type Replay {
  pub readonly course: Course,
  pub readonly volley: Volley,
  pub readonly events: List<Event>,
  frames: List<List<Ring>>,
}

pub fn Replay.new(course: Course, volley: Volley) -> Replay {
  var flight = Flight(course, volley)
  var frames: List<List<Ring>> = [flight.rings]
  var events = events_between([], flight.rings, 0)
  while not flight.is_over() {
    flight.step()
    events.append(events_between(frames[frames.size - 1], flight.rings, frames.size))
    frames.push(flight.rings)
  }

  Replay { course, volley, events, frames }
}

fn events_between(before: [Ring], after: [Ring], tick: Int) -> List<Event> {
  var events = List<Event>()
  for ring in 0..after.size {
    if event_of(ring, before, after) is some(kind) { events.push(Event { tick, ring, kind }) }
  }

  events
}

fn event_of(ring: Int, before: [Ring], after: [Ring]) -> EventKind? {
  was = before.get(ring) else return :hiccup
  if after[ring].has_ended() and not was.has_ended() { return :ending }
  for other in 0..before.size {
    if flies_behind(was, before[other]) and flies_behind(after[other], after[ring]) { return :pass }
  }

  none
}

fn flies_behind(ring: Ring, leader: Ring) -> Bool {
  ring.stage == :flying and leader.stage == :flying and ring.vortex.along < leader.vortex.along
}

pub fn Replay.last_tick(self) -> Int { @frames.size - 1 }

// After the last tick, the rings stay where they ended.
pub fn Replay.rings_at(self, tick: Int) -> [Ring] { @frames[min(tick, @last_tick())] }

pub fn Replay.final_rings(self) -> [Ring] { @rings_at(@last_tick()) }

// This is none until the ring's first event of that kind.
pub fn Replay.seconds_since(self, kind: EventKind, ring: Int, tick: Int) -> F64? {
  found = try @events.first_where(event => event.kind == kind and event.ring == ring)
  if found.tick <= tick { F64(tick - found.tick) * tick_seconds } else { none }
}

pub fn Replay.stars(self) -> Stars { stars_for(@course, @final_rings()) }

pub fn Replay.leapfrogs(self) -> Int { @events.count(event => event.kind == :pass) }

// How far along the line the best lone puff gets, which is the smallest and strongest.
pub const lone_reach = reach_of(Puff { size: smallest_size, strength: strongest })

fn reach_of(puff: Puff) -> F64 {
  Replay(Course { towers: [] }, Volley { direction: 0, puffs: [puff] })
    .final_rings()[0].vortex.along
}
