// Where grandmother lies, how she finds it, and where she tows the cat.
import ./plan

// The degrees in each square of the floor.
pub type Floor = List<Size> where it.size == plan.floor_width

// She covers five squares, and her place is the middle one.
pub type Place = Int where 2 <= it < plan.floor_width - 2

pub type Feel = freezing | chilly | cozy | sweltering | scorching

pub table feel_of(degrees: Int) -> Feel {
  ..=14   => :freezing
  15..=27 => :chilly
  28..=46 => :cozy
  47..=57 => :sweltering
  else    => :scorching
}

const ideal_degrees = 37

// She won't stir for a gain of less than this many degrees.
const worth_rolling = 2

// The cat has its claws in the end of her quilt, which is this many squares long.
const tow_length = 4

pub fn warmth_at(floor: Floor, place: Place) -> Int {
  (floor[place - 2] + floor[place - 1] + floor[place] + floor[place + 1] + floor[place + 2]) / 5
}

// Lying awake counts for this many degrees more, and hopping for more than any cold. So it's always
// worth her while to get away from either.
table grievance(feel: Feel) -> Int {
  :cozy      => 0
  :scorching => 50
  else       => 10
}

fn discomfort(floor: Floor, place: Place) -> Int {
  // So any cozy place is better than any that isn't.
  claim (result <= 9) == (28 <= warmth_at(floor, place) <= 46)

  degrees = warmth_at(floor, place)
  (degrees - ideal_degrees).abs() + grievance(feel_of(degrees))
}

pub fn feel_at(floor: Floor, place: Place) -> Feel { feel_of(warmth_at(floor, place)) }

pub type Grandmother { pub readonly place: Place, pub readonly cat: Place }
  claim (@place - @cat).abs() <= tow_length

pub fn Grandmother.new() -> Grandmother { Grandmother { place: 20, cat: 24 } }

// Rolls one square toward the best place that she can get to.
pub fn Grandmother.roll(edit self, floor: Floor) {
  spec start = old @place

  // Whether she rolls: she lies still exactly if nowhere that she can get to is 2° better, however
  // far off it is.
  claim (@place == start) == every goal: Place {
    if can_reach(floor, start, goal) { discomfort(floor, goal) > discomfort(floor, start) - 2 }
  }

  // Where she rolls: one square toward the best such place. If both ways are as good, she takes the
  // chimney's.
  claim (@place - start).abs() <= 1
  claim if @place != start {
    any goal: Place {
      is_best(floor, start, goal) and goal != start and (goal > start) == (@place > start)
    }
  }

  claim every goal: Place {
    if @place < start and is_best(floor, start, goal) { goal < start }
  }

  // She doesn't lie awake if she can get to anywhere that she'd sleep.
  claim every goal: Place {
    if @place == start and 28 <= warmth_at(floor, goal) <= 46 and can_reach(floor, start, goal) {
      28 <= warmth_at(floor, start) <= 46
    }
  }

  // She doesn't stay on a scorching place if she can get to any that isn't.
  claim every goal: Place {
    if @place == start and warmth_at(floor, goal) < 58 and can_reach(floor, start, goal) {
      warmth_at(floor, start) < 58
    }
  }

  // She never rolls off a floor that she can bear, and onto one that scorches.
  claim if feel_at(floor, @place) == :scorching { feel_at(floor, start) == :scorching }

  // The cat moves only when the quilt is taut, and then a square at a time.
  claim @cat == if (@place - old @cat).abs() <= 4 { old @cat } else { old @cat + @place - start }

  left = discomfort(floor, best_toward(floor, @place, -1))
  right = discomfort(floor, best_toward(floor, @place, 1))
  if min(left, right) > discomfort(floor, @place) - worth_rolling { return }
  spec chosen = if left < right {
    best_toward(floor, start, -1)
  } else {
    best_toward(floor, start, 1)
  }

  prove is_best(floor, start, chosen) and discomfort(floor, chosen) < discomfort(floor, start)
  @place += if left < right { -1 } else { 1 }
  @cat = Int(@cat).clamp(@place - tow_length, @place + tow_length)
}

// On a floor that isn't changing she never turns back, so she can't dither on a scorching stretch.
pub proof fn never_dithers(her: Grandmother, floor: Floor) {
  spec once = rolled(her, floor)
  claim if once.place != her.place { rolled(once, floor).place != her.place }

  (from, to) = (her.place, once.place)
  if to != from {
    prove every goal: Place {
      if can_reach(floor, to, goal) { can_reach(floor, from, goal) }
    }

    prove every goal: Place {
      if can_reach(floor, from, goal) and goal != from and (goal > from) == (to > from) {
        can_reach(floor, to, goal)
      }
    }
  }
}

pub spec fn rolled(her: Grandmother, floor: Floor) -> Grandmother {
  var later = her
  later.roll(floor)
  later
}

// No step of the way leads from a bearable place onto a scorching one.
spec fn can_reach(floor: Floor, from: Place, to: Place) -> Bool {
  every place: Place {
    (if from < place <= to {
      warmth_at(floor, place) < 58 or warmth_at(floor, place - 1) >= 58
    })
      and (if to <= place < from {
        warmth_at(floor, place) < 58 or warmth_at(floor, place + 1) >= 58
      })
  }
}

spec fn is_best(floor: Floor, from: Place, goal: Place) -> Bool {
  can_reach(floor, from, goal) and every other: Place {
    if can_reach(floor, from, other) { discomfort(floor, goal) <= discomfort(floor, other) }
  }
}

// She crosses a scorching stretch only if she's on it already.
fn dares(floor: Floor, from: Place, to: Place) -> Bool {
  feel_at(floor, to) != :scorching or feel_at(floor, from) == :scorching
}

fn best_toward(floor: Floor, start: Place, step: Int) -> Place {
  require step == 1 or step == -1
  claim can_reach(floor, start, result) and is_toward(start, step, result)
  claim every other: Place {
    if is_toward(start, step, other) and can_reach(floor, start, other) {
      discomfort(floor, result) <= discomfort(floor, other)
    }
  }

  var best = start, here = start
  while Place.of(here + step) is some(next) and dares(floor, here, next) {
    invariant can_reach(floor, start, here) and is_toward(start, step, here)
    invariant every other: Place {
      if is_toward(start, step, other) and is_toward(other, step, here) {
        discomfort(floor, best) <= discomfort(floor, other)
      }
    }

    if discomfort(floor, next) < discomfort(floor, best) { best = next }
    here = next
  }

  best
}

spec fn is_toward(from: Place, step: Int, to: Place) -> Bool {
  if step > 0 { to >= from } else { to <= from }
}
