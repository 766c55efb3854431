// A course that's being edited.
import ./attempt { Attempt }
import ./layout {
  Layout, RockKind, RockPiece, TowerPiece, TowerWidth, halves, max_rocks, max_towers,
}
import ./name { Name, typed_name }
import ./progress { Record }
import ./shapes { Point, Stone }
import ./venue { Venue }
import ./volley { Volley }
import ./workshop { Original, opening }

// A piece is known by its place in the layout.
pub type Piece = tower(index: Size) | rock(index: Size)

// In half meters. The height is that of a spire's foot, or of a rock's top.
pub data Spot { distance: Int, height: Int }

// `across` and `up` are in meters.
pub fn Spot.moved_by(self, across: F64, up: F64) -> Spot {
  Spot { distance: @distance + halves(across), height: @height + halves(up) }
}

pub data Bounds { low: Spot, high: Spot }

pub fn Piece.bounds(self) -> Bounds {
  match self {
    :tower(_) => Bounds {
      low: Spot { distance: layout.nearest, height: layout.lowest_tower },
      high: Spot { distance: layout.farthest_tower, height: layout.highest_tower },
    }
    :rock(_) => Bounds {
      low: Spot { distance: layout.nearest, height: layout.lowest_rock },
      high: Spot { distance: layout.farthest_rock, height: layout.highest_rock },
    }
  }
}

// `chosen` is the piece that the dials show.
pub type Draft {
  pub readonly id: Text,
  pub readonly original: Original,
  pub typed_name: Text,
  pub readonly layout: Layout,
  pub readonly chosen: Piece,
}
  claim has_piece(@layout, @chosen)

fn has_piece(pieces: Layout, piece: Piece) -> Bool {
  match piece {
    :tower(index) => index < pieces.towers.size
    :rock(index) => index < pieces.rocks.size
  }
}

pub fn Draft.new(id: Str, name: Str, start: Layout) -> Draft {
  original = Original { name: typed_name(name), layout: start }
  Draft { id, original, typed_name: name, layout: start, chosen: :tower(0) }
}

pub fn Draft.name(self) -> Name? { typed_name(@typed_name) }

// The editor shows its draft as a course that has never been played, so with no Best or Hint.
pub fn Draft.venue(self) -> Venue {
  Venue {
    place: :course(@id),
    name: @typed_name,
    layout: @layout,
    record: Record.unplayed(opening),
    best: none,
    hint: none,
  }
}

pub fn Draft.pieces(self) -> List<Piece> {
  List.filled_by(@layout.towers.size, i => Piece.tower(i))
    + List.filled_by(@layout.rocks.size, i => Piece.rock(i))
}

pub fn Draft.spot_of(self, piece: Piece) -> Spot {
  match piece {
    :tower(i) => Spot { distance: @layout.towers[i].distance, height: @layout.towers[i].height }
    :rock(i) => Spot { distance: @layout.rocks[i].distance, height: @layout.rocks[i].top }
  }
}

pub fn Draft.stones_of(self, piece: Piece) -> List<Stone> {
  match piece {
    :tower(i) => [@layout.towers[i].tower().shaft(), @layout.towers[i].tower().spire()]
    :rock(i) => [@layout.rocks[i].stone()]
  }
}

fn Draft.distance_to(self, piece: Piece, point: Point) -> F64 {
  @stones_of(piece).map(stone => stone.distance_to(point)).min() else panic("a piece has stone")
}

// The piece that a press takes hold of, if one is within `reach` meters. Towers are thin, and are
// drawn in front, so they get a head start. Of two that overlap, the chosen one is kept.
pub fn Draft.piece_at(self, point: Point, reach: F64) -> Piece? {
  @pieces().filter(piece => @distance_to(piece, point) <= reach).min_by(piece => {
    gap = @distance_to(piece, point)
    (if piece is :tower(_) { gap - reach / 2.0 } else { gap }, piece != @chosen)
  })
}

pub fn Draft.choose(edit self, piece: Piece) {
  if has_piece(@layout, piece) { @chosen = piece }
}

// The chosen piece goes as near to the spot as its limits allow.
pub fn Draft.move_to(edit self, spot: Spot) {
  Bounds { low, high } = @chosen.bounds()
  distance = spot.distance.clamp(low.distance, high.distance)
  height = spot.height.clamp(low.height, high.height)
  match @chosen {
    :tower(i) => @layout.towers[i] = TowerPiece { ..@layout.towers[i], distance, height }
    :rock(i) => @layout.rocks[i] = RockPiece { ..@layout.rocks[i], distance, top: height }
  }
}

pub fn Draft.set_width(edit self, width: TowerWidth) {
  if @chosen is :tower(i) { @layout.towers[i].width = width }
}

pub fn Draft.set_wind(edit self, wind: layout.Wind) { @layout.wind = wind }

pub fn Draft.can_add_tower(self) -> Bool { @layout.towers.size < max_towers }
pub fn Draft.can_add_rock(self) -> Bool { @layout.rocks.size < max_rocks }
pub fn Draft.can_remove(self) -> Bool { @chosen is :rock(_) or @layout.towers.size > 1 }

pub fn Draft.add_tower(edit self) {
  if not @can_add_tower() { return }
  @layout.towers.push(TowerPiece { distance: @open_ground(), height: 28, width: 8 })
  @chosen = :tower(@layout.towers.size - 1)
}

pub fn Draft.add_rock(edit self, kind: RockKind) {
  if not @can_add_rock() { return }
  top = if kind == :isle { 100 } else { 44 }
  @layout.rocks.push(RockPiece { kind, distance: @open_ground(), top })
  @chosen = :rock(@layout.rocks.size - 1)
}

// A new piece goes where it won't hide behind another.
fn Draft.open_ground(self) -> Int {
  taken = @pieces().map(piece => @spot_of(piece).distance)
  [130, 60, 160, 80, 110, 40, 180, 96].max_by(
    distance => taken.map(other => min((other - distance).abs(), 30)).sum()
  ) else panic("there are places to try")
}

pub fn Draft.remove_chosen(edit self) {
  if not @can_remove() { return }
  match @chosen {
    :tower(i) => _ = @layout.towers.remove(i)
    :rock(i) => _ = @layout.rocks.remove(i)
  }

  @chosen = :tower(0)
}

// A volley ends in the editor just as it would in play, in whatever order the pieces are kept.
pub proof fn the_editor_flies_true(draft: Draft, kept: Layout, volley: Volley) {
  require kept.is_same_as(draft.layout)

  claim if draft.venue().attempt(volley) returns edited {
    if Attempt.on_course(draft.id, kept, volley) returns played {
      identical(edited.replay, played.replay)
    }
  }
}
