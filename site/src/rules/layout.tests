import random
import ./levels { Level, layout_of }
import ./replay { Replay }
import ./verdict { Outcome, outcome_of }
import ./volley { volley_of }

// These are the levels as they were written before there were layouts.
fn tower(x: F64, height: F64, radius: F64) -> Tower { Tower { x, height, radius } }

fn crag(x: F64, height: F64, radius: F64) -> Stone {
  Stone { x, bottom: 0.0, top: height, bottom_radius: radius, top_radius: radius / 6.0 }
}

fn gorge_wall(x: F64) -> Stone {
  Stone { x, bottom: 0.0, top: 18.0, bottom_radius: 6.5, top_radius: 5.0 }
}

const isle = Stone { x: 52.0, bottom: 33.0, top: 50.0, bottom_radius: 1.5, top_radius: 13.0 }

const old_perch = Stone { x: -16.0, bottom: 0.0, top: 15.0, bottom_radius: 12.0, top_radius: 7.5 }

fn old_course_of(level: Level) -> Course {
  var course = valley_of(level)
  course.rocks.push(old_perch)
  course
}

table valley_of(level: Level) -> Course {
  :first_hiccup  => Course { towers: [tower(48.0, 14.0, 2.0)] }
  :over_the_crag => Course { towers: [tower(56.0, 18.0, 1.5)], rocks: [crag(32.0, 34.0, 10.0)] }
  :out_of_reach  => Course { towers: [tower(81.0, 15.0, 1.5)] }
  :fat_keep      => Course { towers: [tower(48.0, 13.0, 5.5)] }
  :two_sisters   => Course { towers: [tower(45.0, 12.0, 2.5), tower(64.0, 17.0, 2.0)] }
  :needle        => Course { towers: [tower(55.0, 15.0, 0.75)], rocks: [gorge_wall(46.5), gorge_wall(63.5)] }
  :headwind      => Course { towers: [tower(34.0, 10.0, 2.0), tower(58.0, 26.0, 2.0)], wind: -5.0 }
  :floating_isle => Course { towers: [tower(52.0, 8.0, 2.0), tower(75.0, 9.0, 1.5)], rocks: [isle] }
  :last_light    => Course { towers: [tower(96.0, 22.0, 1.0)] }
  :three_crowns  => Course { towers: [tower(41.0, 11.0, 2.0), tower(61.0, 16.0, 2.0), tower(78.0, 21.0, 1.5)] }
}

test "each level's layout makes just the course that the level has always had" {
  for level in Level.all { expect layout_of(level).course() == old_course_of(level) }
}

test "the order of the pieces makes no difference" (layout: Layout, seed: u64) {
  var dice = random.new(seed), shuffled = layout
  dice.shuffle(edit shuffled.towers)
  dice.shuffle(edit shuffled.rocks)
  expect shuffled.is_same_as(layout) and shuffled.course() == layout.course()
}

test "a layout is different if its wind is, or any piece, or how many there are of one" {
  (near, far) = (layout_of(:two_sisters).towers[0], layout_of(:two_sisters).towers[1])
  wall = layout_of(:needle).rocks[0]
  layout = Layout { towers: [near, near, far], rocks: [wall] }
  others = [
    Layout { ..layout, wind: 1 },
    Layout { ..layout, towers: [near, far, far] },
    Layout { ..layout, towers: [near, near, TowerPiece { ..far, height: 35 }] },
    Layout { ..layout, rocks: [RockPiece { ..wall, kind: :crag }] },
    Layout { ..layout, rocks: [wall, wall] },
  ]
  for other in others { expect not other.is_same_as(layout) }
}

test "an isle floats at any height, and the other rocks stand on the ground" (piece: RockPiece) {
  stone = piece.stone()
  expect stone.top == F64(piece.top) / 2.0 and (stone.bottom > 0.0) == (piece.kind == :isle)
}

test "a ring that surrounds two spires scores only on the nearer, whichever was added first" {
  near = TowerPiece { distance: 93, height: 28, width: 3 }
  far = TowerPiece { ..near, distance: 99 }
  course = Layout { towers: if each(true, false) { [near, far] } else { [far, near] } }.course()
  replay = Replay(course, volley_of(0, [(80, 82)]))
  ring = replay.final_rings()[0]
  expect course.towers.all(tower => tower.is_ringed_by(ring.hoop))
  expect ring.stage is :scored(index) and course.towers[index].x == 46.5
  expect outcome_of(ring, course) == :loose(1.5) and replay.stars() == 1
}

test "a ring around two spires of different heights scores on the foot that it reaches first" {
  near = TowerPiece { distance: 93, height: 28, width: 3 }
  (height, distance, outcome) = each((29, 49.0, Outcome.snug), (28, 46.5, Outcome.loose(1.5)))
  course = Layout { towers: [near, TowerPiece { distance: 98, height, width: 6 }] }.course()
  replay = Replay(course, volley_of(0, [(80, 82)]))
  ring = replay.final_rings()[0]
  expect ring.stage is :scored(index) and course.towers[index].x == distance
  expect outcome_of(ring, course) == outcome
}
