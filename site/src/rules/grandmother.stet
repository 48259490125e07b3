// Where grandmother lies, how she finds it, and where she tows the cat.
import ./plan

// The degrees in each square of the floor.
pub type Floor = List<Size> where it.size == plan.floor_width

// She covers five squares, and her place is the middle one.
pub type Place = Int where 2 <= it < plan.floor_width - 2

pub type Feel = freezing | chilly | cozy | sweltering | scorching

pub table feel_of(degrees: Int) -> Feel {
  ..=14   => :freezing
  15..=27 => :chilly
  28..=46 => :cozy
  47..=57 => :sweltering
  else    => :scorching
}

const ideal_degrees = 37

// She won't stir for a gain of less than this many degrees.
const worth_rolling = 2

// The cat has its claws in the end of her quilt, which is this many squares long.
const tow_length = 4

pub fn warmth_at(floor: Floor, place: Place) -> Int {
  (floor[place - 2] + floor[place - 1] + floor[place] + floor[place + 1] + floor[place + 2]) / 5
}

fn discomfort(floor: Floor, place: Place) -> Int { (warmth_at(floor, place) - ideal_degrees).abs() }

pub fn feel_at(floor: Floor, place: Place) -> Feel { feel_of(warmth_at(floor, place)) }

pub type Grandmother { pub readonly place: Place, pub readonly cat: Place }
  claim (@place - @cat).abs() <= tow_length

pub fn Grandmother.new() -> Grandmother { Grandmother { place: 20, cat: 24 } }

// Rolls one square toward the best place that she can get to.
pub fn Grandmother.roll(edit self, floor: Floor) {
  spec start = old @place
  claim (@place - start).abs() <= 1

  // She only rolls toward somewhere better.
  claim if @place != start {
    any goal: Place {
      (goal > start) == (@place > start) and discomfort(floor, goal) < discomfort(floor, start)
    }
  }

  // She doesn't lie still beside a place that's cozy and clearly better.
  claim every next: Place {
    if (next - start).abs() == 1 and feel_at(floor, next) == :cozy {
      @place != start or discomfort(floor, next) > discomfort(floor, start) - worth_rolling
    }
  }

  // She never rolls off a floor that she can bear, and onto one that scorches.
  claim if feel_at(floor, @place) == :scorching { feel_at(floor, start) == :scorching }

  left = discomfort(floor, best_toward(floor, @place, -1))
  right = discomfort(floor, best_toward(floor, @place, 1))
  if min(left, right) > discomfort(floor, @place) - worth_rolling { return }
  @place += if left < right { -1 } else { 1 }
  @cat = Int(@cat).clamp(@place - tow_length, @place + tow_length)
}

// She crosses a scorching stretch only if she's on it already.
fn dares(floor: Floor, from: Place, to: Place) -> Bool {
  feel_at(floor, to) != :scorching or feel_at(floor, from) == :scorching
}

fn best_toward(floor: Floor, start: Place, step: Int) -> Place {
  claim is_fair_choice(floor, start, step, result)

  var best = start, here = start
  while Place.of(here + step) is some(next) and dares(floor, here, next) {
    invariant (here == start and best == start) or is_fair_choice(floor, start, step, best)
    invariant here == start
      or (Place.of(start + step) is some(first) and dares(floor, start, first))

    if discomfort(floor, next) < discomfort(floor, best) { best = next }
    here = next
  }

  best
}

// The choice is at least as good as the first step, or is to stay if she can't take that step.
spec fn is_fair_choice(floor: Floor, start: Place, step: Int, choice: Place) -> Bool {
  if Place.of(start + step) is some(first) and dares(floor, start, first) {
    return discomfort(floor, choice) <= discomfort(floor, first)
  }

  choice == start
}
