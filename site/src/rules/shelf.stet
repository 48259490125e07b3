// A shelf that stops one square short of a wall was meant to reach it. Stone would otherwise pour
// through the gap, and block the flue.
import ./flue
import ./grid { Spot }
import ./plan { Layout }

// The gap to fill with clay, now that this daub has been made.
pub fn joint(layout: Layout, daub: Spot) -> Spot? {
  // Clay that the builder didn't ask for never takes the smoke's last way out.
  claim if result is some(gap) and not flue.is_blocked(layout) {
    not flue.is_blocked(with_clay(layout, gap))
  }

  is_by_kitchen = grid.column_of(daub) < plan.floor_start + plan.floor_width / 2
  inward = if is_by_kitchen { 1 } else { -1 }
  column = if is_by_kitchen { plan.floor_start } else { plan.floor_start + plan.floor_width - 1 }
  gap = try List.filled_by(grid.rows, row => grid.at(column, row)).first_where(spot => {
    layout[spot] == :air
      and layout[spot - inward] == :wall
      and is_shelf_end(layout, spot + inward, inward, daub)
  })

  if not flue.is_blocked(layout) and flue.is_blocked(with_clay(layout, gap)) { none } else { gap }
}

// Clay is only a shelf if it runs across three columns, since an upright baffle may wobble over
// two. The daub has to be in those, so that a gap which was dug on purpose stays open.
fn is_shelf_end(layout: Layout, end: Spot, inward: Int, daub: Spot) -> Bool {
  layout[end] == :clay and clay_after(layout, end, inward).any(second => {
    clay_after(layout, second, inward).any(third => [end, second, third].has(daub))
  })
}

// The clay in the next column that touches this square.
fn clay_after(layout: Layout, spot: Spot, inward: Int) -> List<Spot> {
  grid.around(spot).filter(near => {
    grid.column_of(near) == grid.column_of(spot) + inward and layout[near] == :clay
  })
}

fn with_clay(take layout: Layout, spot: Spot) -> Layout {
  if layout[spot] == :air { layout[spot] = :clay }
  layout
}
