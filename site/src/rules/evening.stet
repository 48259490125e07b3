// The nights that a contest can be held on.
import ./heat { Resistance }
import ./worksite { Supplies }

// The less snug the room is, the sooner the floor loses its heat.
pub table Evening | title: Str        | snugness: Resistance | logs: Size | stone: Size {
  first_frost     | "First Frost"     | 60                   | 27         | 150
  great_cold      | "The Great Cold"  | 40                   | 36         | 180
  lean_winter     | "The Lean Winter" | 70                   | 17         | 80
}

pub fn Evening.supplies(self) -> Supplies {
  Supplies { clay: 100, stone: @stone, needles: 14, logs: @logs }
}
