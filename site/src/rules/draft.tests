import ./plan { Layout }

// A wall hangs from the floor, down to this row.
fn draft_under_wall(bottom: grid.Row) -> Draft {
  var layout: Layout = copy plan.shell
  for spot in grid.line(grid.at(30, 1), grid.at(30, bottom)) { layout[spot] = :clay }
  Draft(flue.find_vented(layout))
}

fn hot_hearth() -> Heats {
  grid.spots.map(spot => if spot == grid.at(5, 8) { 1_000_000 } else { 0 })
}

test "as much air goes through a gap as comes in at the mouth" {
  narrow = draft_under_wall(9)
  expect (narrow.leaving(grid.at(30, 10)) - narrow.intake()).abs() < 0.05
}

test "a narrower flue lets less air through, and a blocked one none" {
  expect draft_under_wall(1).intake() > draft_under_wall(9).intake() > 1.0
  expect draft_under_wall(10).intake() == 0.0
}

test "heat is carried round a wall, and not into it" {
  var heats: Heats = hot_hearth()
  expect draft_under_wall(9).carry(edit heats, 11.0) > 0
  expect heats[grid.at(31, 10)] > 0 and heats[grid.at(30, 9)] == 0
}

test "a blocked flue carries nothing" {
  var heats: Heats = hot_hearth()
  expect draft_under_wall(10).carry(edit heats, 11.0) == 0
  expect heats == hot_hearth()
}
