// What a course is made of. Every length here is in half meters.
import json { Json }
import ./course { Course, Tower }
import ./shapes { Stone }

pub const nearest = 40
pub const farthest_tower = 200
pub type TowerDistance = Int where nearest <= it <= farthest_tower, "a tower is 20 to 100 m out"

// A tower's height is that of its spire's foot.
pub const lowest_tower = 10
pub const highest_tower = 80
pub type TowerHeight = Int where lowest_tower <= it <= highest_tower, "a tower is 5 to 40 m high"

pub const thinnest_tower = 3
pub const widest_tower = 22
pub type TowerWidth = Int where thinnest_tower <= it <= widest_tower, "a tower is 1.5 to 11 m wide"

pub const farthest_rock = 180
pub type RockDistance = Int where nearest <= it <= farthest_rock, "a rock is 20 to 90 m out"

pub const lowest_rock = 36
pub const highest_rock = 120
pub type RockTop = Int where lowest_rock <= it <= highest_rock, "a rock's top is 18 to 60 m up"

// In whole meters a second, away from the dragon.
pub const strongest_wind = 8
pub type Wind = Int where -strongest_wind <= it <= strongest_wind, "the wind is from -8 to 8"

pub fn meters(length: Int) -> F64 { F64(length) / 2.0 }

// The nearest number of half meters.
pub fn halves(length: F64) -> Int {
  (2.0 * length).round().to_int() else panic("a length is finite")
}

pub data TowerPiece { distance: TowerDistance, height: TowerHeight, width: TowerWidth }
TowerPiece is Json

pub fn TowerPiece.tower(self) -> Tower {
  Tower { x: meters(@distance), height: meters(@height), radius: meters(@width) / 2.0 }
}

pub type RockKind = crag | wall | isle
RockKind is Json

pub data RockPiece { kind: RockKind, distance: RockDistance, top: RockTop }
RockPiece is Json

pub fn RockPiece.stone(self) -> Stone {
  (x, top) = (meters(@distance), meters(@top))
  match @kind {
    :crag => Stone { x, bottom: 0.0, top, bottom_radius: 10.0, top_radius: 10.0 / 6.0 }
    :wall => Stone { x, bottom: 0.0, top, bottom_radius: 6.5, top_radius: 5.0 }
    :isle => Stone { x, bottom: top - 17.0, top, bottom_radius: 1.5, top_radius: 13.0 }
  }
}

// The dragon sits on this, and a headwind can blow a ring back onto it.
const perch = Stone { x: -16.0, bottom: 0.0, top: 15.0, bottom_radius: 12.0, top_radius: 7.5 }

pub const max_towers = 3
pub type Towers = List<TowerPiece> where 1 <= it.size <= max_towers, "there are one to three towers"

pub const max_rocks = 4
pub type Rocks = List<RockPiece> where it.size <= max_rocks, "there are at most four rocks"

// The pieces are listed as they were added, which makes no difference to play.
pub data Layout { towers: Towers, rocks: Rocks = [], wind: Wind = 0 }
Layout is Json

fn Layout.in_order(self) -> Layout {
  Layout {
    towers: @towers.sorted_by(tower => (tower.distance, tower.width, tower.height)),
    rocks: @rocks.sorted_by(rock => (rock.distance, rock.top, Int(rock.kind))),
    wind: @wind,
  }
}

pub fn Layout.is_same_as(self, other: Layout) -> Bool {
  claim result
    == (is_permutation(@towers, other.towers)
      and is_permutation(@rocks, other.rocks)
      and @wind == other.wind)
  claim if result { identical(@course(), other.course()) }

  @in_order() == other.in_order()
}

pub fn Layout.course(self) -> Course {
  ordered = @in_order()
  Course {
    towers: ordered.towers.map(piece => piece.tower()),
    rocks: ordered.rocks.map(piece => piece.stone()) + [perch],
    wind: F64(@wind),
  }
}
