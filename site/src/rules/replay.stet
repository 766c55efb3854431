// A whole flight, worked out ahead of time. The page only plays it back, so the frame rate can't
// change a result, and a forecast can't disagree with the flight that follows it.
import ./course { Course }
import ./flight { Flight, follows, ticks_between_hiccups }
import ./ring { Ring }
import ./verdict { Stars, stars_for }
import ./volley { Puff, Volley, smallest_size, strongest }
import ./vortex { tick_seconds }

// `pass` is a ring going through the one ahead of it.
pub type EventKind = hiccup | pass | ending

pub data Event { tick: Int, ring: Int, kind: EventKind }

pub type Replay {
  pub readonly course: Course,
  pub readonly volley: Volley,
  pub readonly events: List<Event>,
  frames: List<List<Ring>>,
}
  claim is_recording(@frames, @course, @volley)
  // It isn't cut short. By the last frame, every puff has made its ring, and every ring has ended.
  claim @frames.last() is some(rings)
    and rings.size == @volley.puffs.size
    and every ring in rings { ring.has_ended() and ring.is_judged_rightly(@course) }

// The frames start at the first hiccup, and no tick is left out, repeated or altered.
spec fn is_recording(frames: [List<Ring>], course: Course, volley: Volley) -> Bool {
  frames.size >= 1
    and follows([], frames[0], course, volley)
    and (every tick in 1..frames.size { follows(frames[tick - 1], frames[tick], course, volley) })
    and every tick, rings in frames {
      rings.size == min(tick / ticks_between_hiccups + 1, volley.puffs.size)
    }
}

pub fn Replay.new(course: Course, volley: Volley) -> Replay {
  claim identical(result.course, course) and identical(result.volley, volley)

  var flight = Flight(course, volley)
  var frames: List<List<Ring>> = [flight.rings]
  var events = events_between([], flight.rings, 0)
  while not flight.is_over() {
    // The frames so far record the flight so far.
    invariant is_recording(frames, course, volley)
    invariant frames.size == flight.tick + 1 and identical(frames[flight.tick], flight.rings)

    flight.step()
    events.append(events_between(frames[frames.size - 1], flight.rings, frames.size))
    frames.push(flight.rings)
  }

  Replay { course, volley, events, frames }
}

fn events_between(before: [Ring], after: [Ring], tick: Int) -> List<Event> {
  var events = List<Event>()
  for ring in 0..after.size {
    if event_of(ring, before, after) is some(kind) { events.push(Event { tick, ring, kind }) }
  }

  events
}

fn event_of(ring: Int, before: [Ring], after: [Ring]) -> EventKind? {
  was = before.get(ring) else return :hiccup
  if after[ring].has_ended() and not was.has_ended() { return :ending }
  for other in 0..before.size {
    if flies_behind(was, before[other]) and flies_behind(after[other], after[ring]) { return :pass }
  }

  none
}

fn flies_behind(ring: Ring, leader: Ring) -> Bool {
  ring.stage == :flying and leader.stage == :flying and ring.vortex.along < leader.vortex.along
}

pub fn Replay.last_tick(self) -> Int { @frames.size - 1 }

// After the last tick, the rings stay where they ended.
pub fn Replay.rings_at(self, tick: Int) -> [Ring] { @frames[min(tick, @last_tick())] }

// The page gets its rings from `rings_at`, so these two are the rules as the player sees them.
pub proof fn each_frame_follows_the_last(replay: Replay, tick: Size) {
  claim replay.rings_at(tick).size == min(tick / 45 + 1, replay.volley.puffs.size)
  claim follows(replay.rings_at(tick), replay.rings_at(tick + 1), replay.course, replay.volley)
}

pub proof fn what_is_shown_is_what_counts(replay: Replay, tick: Size, ring: Size) {
  require ring < replay.rings_at(tick).size

  spec shown = replay.rings_at(tick)[ring]
  claim ring < replay.final_rings().size
  claim if shown.has_ended() { identical(replay.final_rings()[ring], shown) }

  // A ring that's ever seen on stone, once it has left the mouth, doesn't score.
  claim if tick > ring * 45 and replay.course.is_touched_by(shown.hoop) {
    replay.final_rings()[ring].stage == :broken
  }

  // Nor does one that meets stone on its way to the next frame.
  claim if not shown.has_ended() and replay.final_rings()[ring].stage != :broken {
    replay.course.is_clear_between(shown.hoop, replay.rings_at(tick + 1)[ring].hoop)
  }

  decreases max(replay.last_tick() - tick, 0)

  each_frame_follows_the_last(replay, tick)
  if tick > 0 { each_frame_follows_the_last(replay, tick - 1) }
  if tick < replay.last_tick() { what_is_shown_is_what_counts(replay, tick + 1, ring) }
}

pub fn Replay.final_rings(self) -> [Ring] { @rings_at(@last_tick()) }

// This is none until the ring's first event of that kind.
pub fn Replay.seconds_since(self, kind: EventKind, ring: Int, tick: Int) -> F64? {
  found = try @events.first_where(event => event.kind == kind and event.ring == ring)
  if found.tick <= tick { F64(tick - found.tick) * tick_seconds } else { none }
}

pub fn Replay.stars(self) -> Stars {
  claim result == stars_for(@course, @rings_at(@last_tick()))

  // The stars go by where the rings are seen to lie, and a win takes a puff for every spire.
  claim (result >= 1) == any ring in @final_rings() { @course.is_cleanly_ringed_by(ring.hoop) }
  claim if result >= 2 {
    every tower in @course.towers {
      any ring in @final_rings() {
        tower.is_ringed_by(ring.hoop) and not @course.is_touched_by(ring.hoop)
      }
    }
  }

  claim if result >= 2 { @course.towers.size <= @volley.puffs.size }

  stars_for(@course, @final_rings())
}

pub fn Replay.leapfrogs(self) -> Int { @events.count(event => event.kind == :pass) }

// How far along the line the best lone puff gets, which is the smallest and strongest.
pub const lone_reach = reach_of(Puff { size: smallest_size, strength: strongest })

fn reach_of(puff: Puff) -> F64 {
  Replay(Course { towers: [] }, Volley { direction: 0, puffs: [puff] })
    .final_rings()[0].vortex.along
}
