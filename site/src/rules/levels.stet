// The levels, in the order that they teach the game.
import ./course { Course }
import ./layout { Layout, RockKind, RockPiece, TowerPiece, halves }
import ./volley { Volley, volley_of }

pub table Level | title: Str {
  first_hiccup  | "First Hiccup"
  over_the_crag | "Over the Crag"
  out_of_reach  | "Out of Reach"
  fat_keep      | "The Fat Keep"
  two_sisters   | "Two Sisters"
  needle        | "The Needle"
  headwind      | "Headwind"
  floating_isle | "The Floating Isle"
  last_light    | "The Last Light"
  three_crowns  | "Three Crowns"
}

pub fn Level.number(self) -> Int { Int(self) + 1 }

pub fn Level.next(self) -> Level? { Level.all.get(Int(self) + 1) }

pub table advice_for(level: Level) -> Str {
  :first_hiccup  => "A ring flies until it tires, and then sinks. Strong, small rings fly farthest."
  :over_the_crag => "Stone breaks smoke. Drag across the sky to lift the dragon's chin."
  :out_of_reach  => "No lone ring gets this far. Add a puff, and let one ring sling the other."
  :fat_keep      => "No puff is wide enough. But a ring swells when another comes up behind it."
  :two_sisters   => "A ring scores only once, so each sister needs her own."
  :needle        => "Only a ring under 5.7 m fits the gorge. But a ring narrows as it chases another."
  :headwind      => "The wind moves only sinking rings. The higher they stall, the farther they drift."
  :floating_isle => "Aim low. One ring has to stop beneath the isle, and another carry on past it."
  :last_light    => "Even two rings can't reach this one. It will take all three."
  :three_crowns  => "Three spires, three hiccups, and not a ring to spare."
}

fn tower(distance: F64, height: F64, width: F64) -> TowerPiece {
  TowerPiece { distance: halves(distance), height: halves(height), width: halves(width) }
}

fn rock(kind: RockKind, distance: F64, top: F64) -> RockPiece {
  RockPiece { kind, distance: halves(distance), top: halves(top) }
}

pub fn course_of(level: Level) -> Course { layout_of(level).course() }

pub table layout_of(level: Level) -> Layout {
  :first_hiccup  => Layout { towers: [tower(48.0, 14.0, 4.0)] }
  :over_the_crag => Layout { towers: [tower(56.0, 18.0, 3.0)], rocks: [rock(:crag, 32.0, 34.0)] }
  :out_of_reach  => Layout { towers: [tower(81.0, 15.0, 3.0)] }
  :fat_keep      => Layout { towers: [tower(48.0, 13.0, 11.0)] }
  :two_sisters   => Layout { towers: [tower(45.0, 12.0, 5.0), tower(64.0, 17.0, 4.0)] }
  :needle        => Layout { towers: [tower(55.0, 15.0, 1.5)], rocks: [rock(:wall, 46.5, 18.0), rock(:wall, 63.5, 18.0)] }
  :headwind      => Layout { towers: [tower(34.0, 10.0, 4.0), tower(58.0, 26.0, 4.0)], wind: -5 }
  :floating_isle => Layout { towers: [tower(52.0, 8.0, 4.0), tower(75.0, 9.0, 3.0)], rocks: [rock(:isle, 52.0, 50.0)] }
  :last_light    => Layout { towers: [tower(96.0, 22.0, 2.0)] }
  :three_crowns  => Layout { towers: [tower(41.0, 11.0, 4.0), tower(61.0, 16.0, 4.0), tower(78.0, 21.0, 3.0)] }
}

// What the controls are set to when a level is first opened.
pub table opening_for(level: Level) -> Volley {
  :first_hiccup  => volley_of(5, [(84, 60)])
  :over_the_crag => volley_of(0, [(76, 85)])
  :out_of_reach  => volley_of(5, [(60, 100)])
  :fat_keep      => volley_of(5, [(120, 100)])
  :two_sisters or :needle or :headwind or :floating_isle => volley_of(5, [(80, 70), (80, 70)])
  :last_light    => volley_of(8, [(66, 90), (66, 90)])
  :three_crowns  => volley_of(8, [(90, 80), (90, 80), (90, 80)])
}

// A volley that earns three stars. These came from a search for ones that forgive small errors.
table solution_for(level: Level) -> Volley {
  :first_hiccup  => volley_of(5, [(86, 92)])
  :over_the_crag => volley_of(12, [(75, 97)])
  :out_of_reach  => volley_of(-2, [(60, 91), (73, 100)])
  :fat_keep      => volley_of(2, [(120, 92), (117, 93)])
  :two_sisters   => volley_of(3, [(67, 65), (100, 99)])
  :needle        => volley_of(9, [(73, 59), (60, 28)])
  :headwind      => volley_of(9, [(63, 52), (89, 92)])
  :floating_isle => volley_of(-7, [(109, 42), (81, 95), (63, 84)])
  :last_light    => volley_of(9, [(72, 83), (63, 79), (60, 100)])
  :three_crowns  => volley_of(11, [(84, 51), (66, 91), (88, 99)])
}

// The solution, with the last puff's strength left for the player to find.
pub fn hint_for(level: Level) -> Volley { with_middling_finish(solution_for(level)) }

pub fn follows_hint(hint: Volley?, volley: Volley) -> Bool { hint == with_middling_finish(volley) }

pub fn with_middling_finish(take volley: Volley) -> Volley {
  volley.puffs[volley.puffs.size - 1].strength = 50
  volley
}
