type Thickness = Int where 1 <= it <= 8

// The heat in the middle of the floor at each minute, over a slab whose underside is kept at 200°
// for the first ten hours.
fn floor_history(thickness: Thickness) -> List<Int> {
  layout: Layout = grid.spots.map(spot => {
    if plan.shell[spot].is_fixed { return plan.shell[spot] }
    if grid.row_of(spot) <= thickness { Material.stone } else { Material.wall }
  })

  var heats: Heats = copy cold, history = List<Int>()
  for minute in 0..900 {
    if minute < 600 {
      for column in 13..49 { heats[grid.at(column, thickness)] = 200 * per_degree }
    }

    conduct(edit heats, layout)
    _ = give_off(edit heats, layout, 50)
    history.push(heats[grid.at(30, 0)])
  }

  history
}

test "in the house, each extra layer of stone warms later and stays warm longer" {
  set_time_limit(2m)
  thickness = each(1..6)
  thin = floor_history(thickness)
  thick = floor_history(thickness + 1)
  warm = 60 * per_degree
  expect (thin.find_where(heat => heat >= warm) else 900)
    < (thick.find_where(heat => heat >= warm) else 0)
  expect (thin.find_last_where(heat => heat >= warm) else 900)
    < (thick.find_last_where(heat => heat >= warm) else 0)
}

test "stone passes on a tenth of the difference in a minute, and clay a thirtieth" {
  (material, passed) = each((Material.stone, 3), (Material.clay, 1))
  var layout: Layout = List.filled(grid.size, Material.wall), heats: Heats = copy cold
  layout[grid.at(20, 4)] = material
  layout[grid.at(20, 5)] = material
  heats[grid.at(20, 5)] = 30
  conduct(edit heats, layout)
  expect heats[grid.at(20, 4)] == passed and heats[grid.at(20, 5)] == 30 - passed
}

test "clay and stone pass each other a twentieth, whichever is on top" {
  (upper, lower) = each((Material.stone, Material.clay), (Material.clay, Material.stone))
  var layout: Layout = List.filled(grid.size, Material.wall), heats: Heats = copy cold
  layout[grid.at(20, 4)] = upper
  layout[grid.at(20, 5)] = lower
  heats[grid.at(20, 5)] = 600
  conduct(edit heats, layout)
  expect heats[grid.at(20, 4)] == 30 and heats[grid.at(20, 5)] == 570
}
