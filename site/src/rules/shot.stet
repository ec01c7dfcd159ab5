// One line of the diary: where a shot started, and what it cost.
import json { Json }

// "Trees" stands for any lie that leaves no clear shot at the hole.
pub table Surface | label: Str | unit: Str {
  tee             | "Tee"      | "yd"
  fairway         | "Fairway"  | "yd"
  rough           | "Rough"    | "yd"
  sand            | "Sand"     | "yd"
  trees           | "Trees"    | "yd"
  green           | "Green"    | "ft"
}

pub const max_distance = 999
pub const max_penalties = 4

// How far it is to the hole, in the surface's unit: feet on the green, and yards anywhere else.
pub type Distance = Int where 1 <= it <= max_distance, "Give a distance from 1 to 999."
pub type Penalties = Int where 0 <= it <= max_penalties

// A penalty belongs to the shot that caused it.
pub data Shot { surface: Surface, distance: Distance, penalties: Penalties = 0 }
pub Shot is Json

pub fn Shot.strokes(self) -> Int { 1 + @penalties }
