test "the landmarks are where the blueprint has them" {
  expect shell.find(:floor) == floor_start
  expect shell.count(material => material == :floor) == floor_width
  expect shell[pot_center] == :pot
  for row in 0..grid.rows {
    expect mouth.has(grid.at(0, row)) == shell[grid.at(0, row)].is_open
  }

  for spot in 0..grid.columns { expect chimney_top.has(spot) == shell[spot].is_open }
}
