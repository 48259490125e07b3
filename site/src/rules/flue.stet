// Smoke needs an open path. This file works out which squares have one.
import ./grid { Spot }
import ./plan { Layout }

spec data Steps { count: Int }

// Smoke goes from one open square to the next, and can't squeeze between two corners.
spec fn has_path(layout: Layout, spot: Spot, steps: Steps) -> Bool {
  decreases max(steps.count, 0)

  if not layout[spot].is_open { return false }
  if plan.chimney_top.has(spot) { return true }
  steps.count > 0 and any next: Spot {
    grid.share_edge(next, spot) and has_path(layout, next, Steps { count: steps.count - 1 })
  }
}

pub spec fn reaches_chimney(layout: Layout, spot: Spot) -> Bool {
  any steps: Steps { has_path(layout, spot, steps) }
}

// Says of each square whether its smoke can get out.
pub fn find_vented(layout: Layout) -> List<Bool> {
  claim result.size == grid.size
  claim every spot: Spot { result[spot] == reaches_chimney(layout, spot) }

  var is_vented = List.filled(grid.size, false)
  var to_visit: List<Spot> = copy plan.chimney_top
  while to_visit.pop() is some(spot) {
    invariant every found: Spot {
      if is_vented[found] { reaches_chimney(layout, found) }
    }

    invariant every next in to_visit {
      if layout[next].is_open { reaches_chimney(layout, next) }
    }

    invariant misses_nothing(layout, is_vented, to_visit)

    if is_vented[spot] or not layout[spot].is_open { continue }
    is_vented[spot] = true
    prove every next: Spot {
      if grid.share_edge(spot, next) and layout[next].is_open { reaches_chimney(layout, next) }
    } by {
      path_grows(layout, spot, next)
    }

    to_visit.extend(grid.neighbors(spot))
  }

  prove every spot: Spot {
    every steps: Steps {
      if has_path(layout, spot, steps) { is_vented[spot] }
    }
  } by {
    path_is_found(layout, is_vented, spot, steps)
  }

  is_vented
}

// A fire needs air to come in at the mouth, as well as a way out for its smoke. This reads a search
// that has already been made, and so is as old as that is.
pub fn draws(is_vented: [Bool]) -> Bool { plan.mouth.any(spot => is_vented[spot]) }

// Whether the flue is blocked in this very layout. Each call searches it afresh.
pub fn is_blocked(layout: Layout) -> Bool {
  claim result == every inlet in plan.mouth { not reaches_chimney(layout, inlet) }

  vented_unless_blocked(layout) is none
}

// The same question, for a caller that also needs to know which squares' smoke can get out.
pub fn vented_unless_blocked(layout: Layout) -> List<Bool>? {
  is_vented = find_vented(layout)
  if draws(is_vented) { is_vented } else { none }
}

// Every open square at the chimney's top, or beside one that's been found, is found or waiting.
spec fn misses_nothing(layout: Layout, is_vented: [Bool], waiting: [Spot]) -> Bool {
  every spot: Spot {
    if layout[spot].is_open and not is_vented[spot] and not waiting.has(spot) {
      not plan.chimney_top.has(spot)
        and every other: Spot { not (is_vented[other] and grid.share_edge(other, spot)) }
    }
  }
}

proof fn path_grows(layout: Layout, spot: Spot, next: Spot) {
  require reaches_chimney(layout, spot) and grid.share_edge(spot, next) and layout[next].is_open
  claim reaches_chimney(layout, next)

  prove every steps: Steps {
    if has_path(layout, spot, steps) {
      has_path(layout, next, Steps { count: max(steps.count, 0) + 1 })
    }
  }
}

proof fn path_is_found(layout: Layout, is_vented: [Bool], spot: Spot, steps: Steps) {
  require is_vented.size == grid.size and misses_nothing(layout, is_vented, [])
  claim if has_path(layout, spot, steps) { is_vented[spot] }
  decreases max(steps.count, 0)

  if steps.count > 0 {
    fewer = Steps { count: steps.count - 1 }
    prove every next: Spot {
      if has_path(layout, next, fewer) { is_vented[next] }
    } by {
      path_is_found(layout, is_vented, next, fewer)
    }
  }
}
