// What the player chooses: one direction, and up to three puffs to send along it.
import json { Json }
import math { pi }

pub const max_puffs = 3

// In degrees above the level.
pub const lowest_direction = -15
pub const highest_direction = 20

pub type Direction = Int
  where lowest_direction <= it <= highest_direction, "the direction is from -15° to 20°"

// A ring's diameter as it leaves the mouth, in tenths of a meter.
pub const smallest_size = 60
pub const largest_size = 120
pub type PuffSize = Int where smallest_size <= it <= largest_size, "a puff's size is 6 to 12 m"

pub const weakest = 1
pub const strongest = 100
pub type Strength = Int where weakest <= it <= strongest, "a puff's strength is 1 to 100"

pub data Puff { size: PuffSize, strength: Strength }
Puff is Json

pub fn Puff.radius(self) -> F64 { F64(@size) / 20.0 }

pub data Volley { direction: Direction, puffs: List<Puff> }
  where 1 <= puffs.size <= max_puffs, "there are one to three puffs"

Volley is Json

// Each puff is written as its size and its strength.
pub fn volley_of(direction: Direction, puffs: [(Int, Int)]) -> Volley {
  Volley { direction, puffs: puffs.map(((size, strength)) => Puff { size, strength }) }
}

// The direction in radians.
pub fn Volley.angle(self) -> F64 { F64(@direction) * pi / 180.0 }

// The direction that points most nearly at a place `run` ahead and `rise` above.
pub fn direction_toward(run: F64, rise: F64) -> Direction {
  (rise.atan2(run) * 180.0 / pi).round().to_int_clamped(lowest_direction, highest_direction)
}

// The new puff is a twin of the last, since twins are the likeliest to leapfrog.
pub fn Volley.add_puff(edit self) {
  claim @puffs.size == min(old @puffs.size + 1, 3)

  if @puffs.size < max_puffs { @puffs.push(@puffs[@puffs.size - 1]) }
}

pub fn Volley.remove_puff(edit self, index: Int) {
  if @puffs.size > 1 and 0 <= index < @puffs.size { _ = @puffs.remove(index) }
}
