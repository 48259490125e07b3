// How loose things fall. Stone, logs and needles drop and pile up, and clay sticks.
import ./grid { Side, Spot }
import ./plan { Layout }

// The things at these two spots changed places.
pub data Fall { from: Spot, to: Spot }

// Lets everything that's loose move by one square. Clay that's still in the hand stays put.
pub fn settle(edit layout: Layout, is_clay_held: Bool = false) -> List<Fall> {
  // Falling makes nothing and loses nothing, and the house itself never moves.
  claim is_permutation(layout, old layout)
  claim every spot in 0..grid.size {
    if (old layout)[spot].is_fixed { layout[spot] == (old layout)[spot] }
  }

  claim every spot in 0..grid.size { layout[spot].is_fixed == (old layout)[spot].is_fixed }

  // The falls that it returns are all that happened.
  claim every spot: Spot { layout[spot] == (old layout)[origin(result, spot)] }

  is_supported = find_supported(layout)
  var falls = List<Fall>()
  for from in reverse 0..grid.size {
    invariant every spot: Spot { layout[spot] == (old layout)[origin(falls, spot)] }

    material = layout[from]
    if material == :air or material.is_fixed { continue }
    if material == :clay and (is_clay_held or is_supported[from]) { continue }

    to = landing(layout, from) else continue
    layout.swap(from, to)
    falls.push(Fall { from, to })
  }

  falls
}

// Where the thing at this spot was before these falls.
pub spec fn origin(falls: [Fall], spot: Spot) -> Spot {
  Fall { from, to } = falls.last() else return spot
  origin(falls[..falls.size - 1], if spot == to { from } else if spot == from { to } else { spot })
}

// Moves an amount that each square has, such as its heat, along with whatever fell.
pub fn bring_along(edit amounts: List<Size>, falls: [Fall]) {
  require amounts.size == grid.size
  claim amounts.size == grid.size and amounts.sum() == (old amounts).sum()
  claim every spot: Spot { amounts[spot] == (old amounts)[origin(falls, spot)] }

  for fall in falls { amounts.swap(fall.from, fall.to) }
}

fn landing(layout: Layout, from: Spot) -> Spot? {
  claim if result is some(to) { layout[to] == :air }

  if air_beside(layout, from, :below) is some(below) { return below }

  // Neighbors prefer opposite sides, so that a heap doesn't lean.
  (first, second) = if from % 2 == 0 { (Side.left, Side.right) } else { (Side.right, Side.left) }
  if tumble(layout, from, first) is some(to) { return to }
  tumble(layout, from, second)
}

fn tumble(layout: Layout, from: Spot, side: Side) -> Spot? {
  to = try air_beside(layout, try air_beside(layout, from, side), :below)

  // Flat stones stack steeply, and only slide off a drop of two squares.
  if layout[from] == :stone and air_beside(layout, to, :below) is none { return none }
  to
}

fn air_beside(layout: Layout, spot: Spot, side: Side) -> Spot? {
  near = try grid.beside(spot, side)
  if layout[near] == :air { near } else { none }
}

// Works outward from the house, so that nothing can be held up by its own load.
fn find_supported(layout: Layout) -> List<Bool> {
  var is_supported = layout.map(material => material.is_fixed)
  var to_visit = grid.spots.filter(spot => is_supported[spot])
  while to_visit.pop() is some(spot) {
    for near in grid.around(spot) {
      if is_supported[near] or layout[near] == :air { continue }

      // Clay grips the house and other clay wherever it touches them. Anything rests on what's
      // underneath it.
      grips = layout[near] == :clay and (layout[spot] == :clay or layout[spot].is_fixed)
      if grips or grid.beside(spot, :above) == near {
        is_supported[near] = true
        to_visit.push(near)
      }
    }
  }

  is_supported
}
