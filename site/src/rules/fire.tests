// Lays a row of fuel from this column on, and returns what's left of it after burning.
fn left_after(
  minutes: Int,
  row: [Material],
  column: Int = 2,
  is_vented: Bool = true,
) -> List<Material> {
  var layout: Layout = copy plan.shell, heats: Heats = copy heat.cold
  start = grid.at(column, 10)
  for i, material in row { layout[start + i] = material }
  var fire = Fire(layout)
  for _ in 0..minutes {
    fire.burn(edit layout, edit heats, List.filled(grid.size, is_vented), 1.0)
  }

  layout[start..start + row.size]
}

test "needles last ten minutes" {
  expect left_after(9, [:needles]) == [:needles]
  expect left_after(10, [:needles]) == [:air]
}

test "a log catches after eight minutes beside needles, and then lasts two hours" {
  expect left_after(127, [:needles, :log]) == [:air, :log]
  expect left_after(128, [:needles, :log]) == [:air, :air]
}

test "fire spreads from log to log, but doesn't jump a gap" {
  expect left_after(300, [:needles, :log, :log, :air, :log]) == [:air, :air, :air, :air, :log]
}

test "a log catches after half an hour beside another" {
  expect left_after(157, [:needles, :log, :log]) == [:air, :air, :log]
  expect left_after(158, [:needles, :log, :log]) == [:air, :air, :air]
}

test "the match lights neither logs nor needles outside the hearth" {
  expect left_after(300, [:log]) == [:log]
  expect left_after(300, [:needles], column: 30) == [:needles]
}

test "nothing burns if its smoke can't get out" {
  expect left_after(300, [:needles], is_vented: false) == [:needles]
}
