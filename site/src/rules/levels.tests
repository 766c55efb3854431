import math { tau }
import ./layout { Layout }
import ./models { may_touch, meet_at, surely_touches }
import ./replay { Replay }
import ./shapes { Hoop, Stone }
import ./verdict { outcome_of, place_of_loss }
import ./volley { Direction, Puff }

fn stars(level: Level, volley: Volley) -> Int { Replay(course_of(level), volley).stars() }

test "every level can be won with three stars, but not by its opening or its hint alone" {
  for level in Level.all {
    expect stars(level, solution_for(level)) == 3
    expect stars(level, opening_for(level)) < 2
    expect stars(level, hint_for(level)) < 2
  }
}

test "after the second level, no lone puff wins" {
  set_time_limit(120s)
  level = Level.all[each(2..Level.all.size)]
  for direction in [-7, 5, 20] {
    for size in 60..=120 by 20 {
      for strength in 1..=100 by 3 {
        expect stars(level, volley_of(direction, [(size, strength)])) < 2
      }
    }
  }
}

test "no pair of puffs reaches the last light" (direction: Direction, first: Puff, second: Puff) {
  expect stars(:last_light, Volley { direction, puffs: [first, second] }) == 0
}

fn stones_of(course: Course) -> List<Stone> {
  course.rocks + course.towers.flat_map(tower => [tower.shaft(), tower.spire()])
}

// A slow model in three dimensions, which walks all the way around the ring.
fn enters(hoop: Hoop, stone: Stone) -> Bool {
  for step in 0..72 {
    turn = tau * F64(step) / 72.0
    (across, depth) = (hoop.radius * turn.cos(), hoop.radius * turn.sin())
    (x, y) = (hoop.x + across * hoop.tilt.cos(), hoop.y + across * hoop.tilt.sin())
    if stone.bottom <= y <= stone.top and (x - stone.x).hypot(depth) <= stone.radius_at(y) + 0.49 {
      return true
    }
  }

  false
}

test "no part of a ring that scores ever meets stone" (level: Level, nudge: u8) {
  course = course_of(level)
  stones = stones_of(course)
  var volley = solution_for(level)
  volley.puffs[0].strength -= Int(nudge) % 8
  replay = Replay(course, volley)
  for tick in 0..=replay.last_tick() {
    for i, ring in replay.rings_at(tick) {
      if replay.final_rings()[i].stage is not :scored(_) { continue }
      expect not stones.any(stone => enters(ring.hoop, stone))
    }
  }
}

// Follows every ring through every tick, whether it scores or not.
fn expect_breaks_on_contact(course: Course, volley: Volley) {
  replay = Replay(course, volley)
  stones = stones_of(replay.course)
  for tick in 0..=replay.last_tick() {
    for ring in replay.rings_at(tick) {
      if ring.stage == :broken {
        expect stones.any(stone => may_touch(ring.hoop, stone))
      } else {
        expect not stones.any(stone => surely_touches(ring.hoop, stone))
      }
    }
  }
}

test "on any level, a ring breaks just when it meets stone" (level: Level, volley: Volley) {
  expect_breaks_on_contact(course_of(level), volley)
}

test "on any layout, a ring breaks just when it meets stone" (layout: Layout, volley: Volley) {
  expect_breaks_on_contact(layout.course(), volley)
}

test "rings that skim a rock's rim break just when they meet it" {
  level = each(Level.over_the_crag, :needle, :floating_isle)
  for direction in -15..=20 {
    for size in 60..=120 by 10 {
      expect_breaks_on_contact(course_of(level), volley_of(direction, [(size, 100)]))
    }
  }
}

test "a ring breaks as soon as its sides meet the isle's overhang" {
  expect_breaks_on_contact(course_of(:floating_isle), volley_of(20, [(100, 100)]))
}

test "a ring that grazes the crag between two ticks doesn't go on to score" {
  expect stars(:over_the_crag, volley_of(10, [(61, 33), (85, 66)])) == 0
}

test "a ring that is still tipping when it reaches a spire's foot settles there, and scores" {
  // The second ring stalls beside the spire, and swings its far edge over the tip.
  volley = volley_of(-15, [(96, 98), (112, 98), (118, 91)])
  expect Replay(course_of(:first_hiccup), volley).final_rings()[1].stage == :scored(0)
}

fn expect_crosses_where_lost(level: Level, volley: Volley) {
  course = course_of(level)
  for ring in Replay(course, volley).final_rings() {
    cross = place_of_loss(ring, course)
    if ring.stage == :broken {
      place = cross else panic("a broken ring has a cross")
      towers = Course { towers: course.towers }
      blamed = if outcome_of(ring, course) == :hit_rock { course.rocks } else { stones_of(towers) }
      expect blamed.any(stone => meet_at(place, ring.hoop, stone))
    } else if ring.stage == :grounded {
      expect cross is some(place) and (place.x, place.y) == (ring.hoop.x, ring.hoop.y)
    } else {
      expect cross is none
    }
  }
}

test "a broken ring's cross is where it met the stone that's blamed" (
  level: Level,
  volley: Volley,
) {
  expect_crosses_where_lost(level, volley)
}

test "a ring that skims a rock's rim has its cross there, even if that's out of the picture's plane" {
  level = each(Level.over_the_crag, :needle, :floating_isle)
  for direction in -15..=20 {
    for size in 60..=120 by 20 {
      expect_crosses_where_lost(level, volley_of(direction, [(size, 100)]))
    }
  }
}

test "a ring stops at the first stone that it meets" {
  ring = Replay(course_of(:over_the_crag), volley_of(0, [(76, 85)])).final_rings()[0]
  expect ring.stage == :broken and ring.hoop.x.to_fixed(1) == "28.4"
}

test "a spent ring that breaks between two ticks is still exactly as wide as it was" {
  ring = Replay(course_of(:first_hiccup), volley_of(-5, [(103, 100)])).final_rings()[0]
  expect ring.stage == :broken and 2.0 * ring.hoop.radius == 10.3
}
