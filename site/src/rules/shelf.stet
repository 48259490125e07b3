// A shelf that stops one square short of a wall was meant to reach it. Stone would otherwise pour
// through the gap, and block the flue.
import ./flue
import ./grid { Side, Spot }
import ./plan { Layout }

// The gap to fill with clay, now that this daub has been made.
pub fn joint(layout: Layout, daub: Spot) -> Spot? {
  // Clay that the builder didn't ask for never takes the smoke's last way out.
  claim if result is some(gap) and draws(layout) { draws(with_clay(layout, gap)) }

  if plan.shell[grid.at(grid.column_of(daub), 0)] != :floor { return none }
  for side in [Side.left, Side.right] {
    gap = grid.beside(daub, side) else continue
    if grid.beside(gap, side) is some(beyond) and plan.shell[beyond] == :wall { return gap }
  }

  none
}

fn draws(layout: Layout) -> Bool { flue.draws(flue.find_vented(layout)) }

fn with_clay(take layout: Layout, spot: Spot) -> Layout {
  if layout[spot] == :air { layout[spot] = :clay }
  layout
}
