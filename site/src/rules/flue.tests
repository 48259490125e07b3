import ./plan { Material }

fn with_line(material: Material, from: Spot, to: Spot) -> Layout {
  var layout: Layout = plan.shell
  for spot in grid.line(from, to) { layout[spot] = material }
  layout
}

test "a wall across the hollow blocks the flue, unless it leaves a gap" {
  expect is_blocked(with_line(:stone, grid.at(30, 1), grid.at(30, 10)))
  expect not is_blocked(with_line(:stone, grid.at(30, 2), grid.at(30, 10)))
}

test "a slanting wall is as tight as an upright one" {
  expect is_blocked(with_line(:clay, grid.at(20, 1), grid.at(29, 10)))
}

test "smoke finds its way between logs" {
  expect not is_blocked(with_line(:log, grid.at(30, 1), grid.at(30, 10)))
}

test "a hearth whose mouth is sealed doesn't draw" {
  expect is_blocked(with_line(:clay, grid.at(0, 5), grid.at(0, 7)))
}
