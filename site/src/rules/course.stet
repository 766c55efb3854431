// The towers and rocks that a volley is puffed at.
import ./shapes { Hoop, Point, Stone, smoke_radius }

pub const spire_height = 9.0

// A ring that has scored comes to rest this far above the foot of its spire.
pub const resting_gap = 1.0

// A round shaft, `height` tall, under a spire of the same radius.
pub data Tower { x: F64, height: F64, radius: F64 }

pub fn Tower.shaft(self) -> Stone {
  Stone { x: @x, bottom: 0.0, top: @height, bottom_radius: @radius, top_radius: @radius }
}

pub fn Tower.spire(self) -> Stone {
  Stone {
    x: @x,
    bottom: @height,
    top: @height + spire_height,
    bottom_radius: @radius,
    top_radius: 0.0,
  }
}

pub fn Tower.is_touched_by(self, hoop: Hoop) -> Bool {
  hoop.touches(@shaft()) or hoop.touches(@spire())
}

// Whether the ring lies flat at the foot of the spire, with all of the spire inside it.
pub fn Tower.is_ringed_by(self, hoop: Hoop) -> Bool {
  // The smoke is 1 m thick, so its middle needs half a meter of room all around.
  spec room = hoop.radius - @radius - (hoop.x - @x).abs()
  spec is_ordinary = every length in [@x, @height, @radius, hoop.x, hoop.radius] {
    length.abs() <= 1000.0
  }

  spec is_at_foot = hoop.tilt == 0.0 and @height <= hoop.y <= @height + 1.0
  claim if is_ordinary and result { is_at_foot and room >= 0.499 }
  claim if is_ordinary and is_at_foot and room >= 0.501 { result }

  hoop.tilt == 0.0 and @would_be_ringed_by(hoop)
}

// Whether the ring has only to tip flat, where it is, to ring the spire.
pub fn Tower.would_be_ringed_by(self, hoop: Hoop) -> Bool {
  // Its tilt doesn't matter.
  spec is_ordinary = every length in [@x, @height, @radius, hoop.x, hoop.radius] {
    length.abs() <= 1000.0
  }

  spec has_room = hoop.radius - @radius - (hoop.x - @x).abs() >= 0.501
  claim if is_ordinary and has_room and @height <= hoop.y <= @height + 1.0 { result }

  @height <= hoop.y <= @height + resting_gap
    and hoop.x - hoop.radius + smoke_radius < @x - @radius
    and hoop.x + hoop.radius - smoke_radius > @x + @radius
}

// Whether this is the tower that scores a ring that's around both spires.
fn Tower.comes_before(self, other: Tower) -> Bool {
  @x < other.x or (@x == other.x and @radius < other.radius)
}

// `wind` is in meters a second, and is positive when it blows away from the dragon.
pub data Course { towers: List<Tower>, rocks: List<Stone> = [], wind: F64 = 0.0 }

pub fn Course.is_touched_by(self, hoop: Hoop) -> Bool {
  // Every rock, shaft and spire is stone, and nothing else is.
  claim result
    == ((any rock in @rocks { hoop.touches(rock) })
      or (any tower in @towers { hoop.touches(tower.shaft()) or hoop.touches(tower.spire()) }))

  @towers.any(tower => tower.is_touched_by(hoop)) or @rocks.any(rock => hoop.touches(rock))
}

// The tower that a ring here scores on, if it touches no stone.
pub fn Course.tower_ringed_by(self, hoop: Hoop) -> Int? {
  claim (result is none) == every tower in @towers { not tower.is_ringed_by(hoop) }
  claim if result is some(index) { @is_first_ringed(index, hoop) }

  var found: Int? = none
  for index, tower in @towers {
    if not tower.is_ringed_by(hoop) { continue }
    if found is some(earlier) and not tower.comes_before(@towers[earlier]) { continue }
    found = index
  }

  found
}

// The ring is around this spire, and around none that's nearer the dragon, or as near and thinner.
pub spec fn Course.is_first_ringed(self, index: Int, hoop: Hoop) -> Bool {
  0 <= index < @towers.size and @towers[index].is_ringed_by(hoop) and every other in @towers {
    if other.is_ringed_by(hoop) {
      not (other.x < @towers[index].x)
        and not (other.x == @towers[index].x and other.radius < @towers[index].radius)
    }
  }
}

// Where a ring touches stone. If it touches a tower and a rock at once, it's the tower that counts.
pub fn Course.contact_with(self, hoop: Hoop) -> Point? {
  claim (result is not none) == @is_touched_by(hoop)

  if @towers.first_where(tower => tower.is_touched_by(hoop)) is some(tower) {
    return hoop.contact_with(tower.spire()) else hoop.contact_with(tower.shaft())
  }

  hoop.contact_with(try @rocks.first_where(rock => hoop.touches(rock)))
}

// Where a ring that's moving to `end` gets to. The first stone that it meets stops it.
pub fn Course.stop_between(self, start: Hoop, end: Hoop) -> Hoop {
  claim if @is_clear_between(start, end) { identical(result, end) } else { @is_touched_by(result) }
  claim result.is_headed(start, end)
  spec way = start.way_to(end)
  claim any stop, place in way {
    identical(place, result) and every earlier in 0..stop { not @is_touched_by(way[earlier]) }
  }

  start.way_to(end).first_where(place => @is_touched_by(place)) else end
}

pub spec fn Course.is_clear_between(self, start: Hoop, end: Hoop) -> Bool {
  every place in start.way_to(end) { not @is_touched_by(place) }
}

pub spec fn Course.is_cleanly_ringed_by(self, hoop: Hoop) -> Bool {
  not @is_touched_by(hoop) and any tower in @towers { tower.is_ringed_by(hoop) }
}
