import ./evening { Evening }
import ./samples

fn laid_on(evening: Evening, original: Layout) -> Worksite {
  var site = Worksite(evening.supplies())
  site.lay_house(original)
  site
}

fn piles(site: Worksite) -> List<Int> { Tool.all.filter_map(tool => site.left_of(tool)) }

test "a house is laid square for square, and comes off tonight's piles" {
  (evening, left) = each((Evening.first_frost, [64, 78, 0, 10]), (:great_cold, [64, 108, 9, 10]))
  site = laid_on(evening, samples.tumbled_fire_under(2))
  expect site.layout == samples.tumbled_fire_under(2) and piles(site) == left
  expect site.supplies.cover(samples.tumbled_fire_under(2))
}

test "too little stone is laid by columns, and too few logs by rows, from the kitchen's end" {
  (layers, last_whole_column, spare, stone_left) =
    each((2, 48, 0, 8), (3, 38, 2, 0), (4, 32, 0, 0), (5, 28, 0, 0))

  var expected: Layout = plan.shell
  samples.fill(edit expected, :clay, (13, layers + 1), (48, layers + 1))
  samples.fill(edit expected, :stone, (13, 1), (last_whole_column, layers))
  for up in 0..spare {
    expected[grid.at(last_whole_column + 1, layers - up)] = :stone
  }

  samples.fill(edit expected, :log, (1, 10), (9, 10))
  samples.fill(edit expected, :log, (1, 9), (8, 9))
  samples.fill(edit expected, :needles, (2, 7), (5, 7))
  site = laid_on(:lean_winter, samples.tumbled_fire_under(layers))
  expect site.layout == expected and piles(site) == [64, stone_left, 0, 10]
  expect not site.supplies.cover(samples.tumbled_fire_under(layers))
}

test "a shelf that was left short of the wall stays so, and what was in the air then falls" {
  var original: Layout = plan.shell
  samples.fill(edit original, :clay, (14, 5), (48, 5))
  samples.fill(edit original, :stone, (30, 9), (30, 9))
  var site = laid_on(:first_frost, original)
  expect site.layout == original
  site.settle(false)
  expect site.layout[grid.at(30, 10)] == :stone
}

test "a house that used up every pile is laid whole again, and on other nights as far as they go" {
  var full = Worksite(Evening.great_cold.supplies())
  for tool in [Tool.clay, :stone, :logs, :needles] {
    for spot in grid.spots { full.use_tool(tool, spot) }
  }

  evening = each(Evening.all)
  site = laid_on(evening, full.layout)
  expect piles(site) == [0, 0, 0, 0] and (site.layout == full.layout) == (evening == :great_cold)
  expect site.supplies.cover(full.layout) == (evening == :great_cold)
}
