import random
import ./plan { Material }

fn put(edit layout: Layout, material: Material, from: Spot, to: Spot) {
  for spot in grid.line(from, to) { layout[spot] = material }
}

fn come_to_rest(edit layout: Layout) {
  while not settle(edit layout).is_empty() {}
}

test "a stone drops to the ground" {
  var layout: Layout = copy plan.shell
  layout[grid.at(30, 1)] = :stone
  come_to_rest(edit layout)
  expect layout.find(:stone) == grid.at(30, 10)
}

test "a shelf of clay sticks to the wall, and carries stone" {
  var layout: Layout = copy plan.shell
  put(edit layout, :clay, grid.at(13, 4), grid.at(40, 4))
  layout[grid.at(38, 1)] = :stone
  come_to_rest(edit layout)
  expect layout[grid.at(40, 4)] == :clay
  expect layout.find(:stone) == grid.at(38, 3)
}

test "clay that touches nothing falls once it's let go" {
  var layout: Layout = copy plan.shell
  put(edit layout, :clay, grid.at(20, 4), grid.at(25, 4))
  expect settle(edit layout, is_clay_held: true).is_empty()
  come_to_rest(edit layout)
  expect grid.line(grid.at(20, 10), grid.at(25, 10)).all(spot => layout[spot] == :clay)
}

test "a lump of clay rests on whatever is under any part of it" {
  var layout: Layout = copy plan.shell
  layout[grid.at(20, 10)] = each(Material.stone, Material.log, Material.needles)
  put(edit layout, :clay, grid.at(20, 9), grid.at(25, 9))
  expect settle(edit layout).is_empty()
}

test "a slanting shelf holds together by its corners" {
  var layout: Layout = copy plan.shell
  put(edit layout, :clay, grid.at(13, 3), grid.at(18, 8))
  expect settle(edit layout).is_empty()
}

fn heap_height(material: Material) -> Int {
  var layout: Layout = copy plan.shell
  for _ in 0..16 {
    layout[grid.at(30, 1)] = material
    come_to_rest(edit layout)
  }

  11 - grid.row_of(layout.find(material) else panic("the heap has gone"))
}

test "stone heaps more steeply than needles" {
  expect heap_height(:needles) == 4
  expect heap_height(:stone) == 5
}

test "a shelf can't rest on a log that it's carrying" {
  var layout: Layout = copy plan.shell
  put(edit layout, :clay, grid.at(21, 5), grid.at(30, 5))
  put(edit layout, :clay, grid.at(28, 4), grid.at(29, 3))
  layout[grid.at(29, 4)] = :log
  come_to_rest(edit layout)
  expect grid.line(grid.at(21, 10), grid.at(30, 10)).all(spot => layout[spot] == :clay)
  expect layout.find(:log) == grid.at(29, 9)
}

// Whether a chain of things that touch leads from this square to the house.
fn is_joined_to_house(layout: Layout, start: Spot) -> Bool {
  var seen = Set<Spot>(), to_visit: List<Spot> = [start]
  while to_visit.pop() is some(spot) {
    if layout[spot].is_fixed { return true }
    if layout[spot] != :air and seen.add(spot) { to_visit.extend(grid.around(spot)) }
  }

  false
}

test "whatever jumble is let go, none of it is left hanging in the air" (seed: u32) {
  set_time_limit(2m)
  var dice = random.new(seed), layout: Layout = copy plan.shell
  choices = [Material.clay, :clay, :clay, :stone, :log, :needles]
  for _ in 0..dice.below(60) {
    layout[grid.at(20 + dice.below(10), 2 + dice.below(6))] = choices[dice.below(choices.size)]
  }

  come_to_rest(edit layout)
  for spot in grid.spots {
    expect layout[spot] == :air or is_joined_to_house(layout, spot)
    if layout[spot] is :stone | :log | :needles { expect layout[spot + grid.columns] != :air }
  }
}
