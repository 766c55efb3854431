// The course that's being edited. Nothing here is saved until Done.
import ./rules/attempt { Landing }
import ./rules/draft { Draft, Piece, Spot }
import ./rules/layout { RockKind, TowerWidth, Wind }

pub var draft: Draft? = none
pub live is_editing = @draft is not none

// The volleys that have landed since the editor opened, with the oldest first.
pub var landings = List<Landing>()

// None is left over for a later Done to count again.
tested claim @is_editing or @landings.is_empty()

pub fn open(opened: Draft) { @draft = opened }

pub fn close() {
  @draft = none
  @landings.clear()
}

pub fn add_landing(landing: Landing) { @landings.push(landing) }

fn change(make_change: fn(edit Draft)) {
  if edit @draft is some(open) { make_change(edit open) }
}

pub fn set_name(name: Str) { change(it => it.typed_name = name) }
pub fn set_wind(wind: Wind) { change(it => it.set_wind(wind)) }
pub fn choose(piece: Piece) { change(it => it.choose(piece)) }
pub fn move_to(spot: Spot) { change(it => it.move_to(spot)) }
pub fn set_width(width: TowerWidth) { change(it => it.set_width(width)) }
pub fn add_tower() { change(it => it.add_tower()) }
pub fn add_rock(kind: RockKind) { change(it => it.add_rock(kind)) }
pub fn remove_chosen() { change(it => it.remove_chosen()) }
