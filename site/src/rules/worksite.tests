import ./evening { Evening }
import ./samples

const supplies = Supplies { clay: 5, stone: 2, needles: 0, logs: 9 }

test "a pile runs out, and digging puts things back on it" {
  var site = Worksite(supplies)
  for column in 20..25 { site.use_tool(:stone, grid.at(column, 10)) }
  expect amount(site.layout, :stone) == 2
  expect Tool.all.map(tool => site.left_of(tool)) == [some(5), some(0), some(9), some(0), none]

  site.use_tool(:dig, grid.at(20, 10))
  expect site.left_of(:stone) == 1
}

test "one material doesn't replace another, and the house can't be dug" {
  var site = Worksite(supplies)
  site.use_tool(:logs, grid.at(5, 10))
  site.use_tool(:clay, grid.at(5, 10))
  site.use_tool(:dig, plan.pot_center)
  expect site.layout[grid.at(5, 10)] == :log and site.layout[plan.pot_center] == :pot
}

test "hands come off after exactly a minute" {
  var site = Worksite(supplies)
  site.spend(59_999)
  site.use_tool(:clay, grid.at(20, 10))
  site.spend(1)
  site.use_tool(:clay, grid.at(21, 10))
  expect site.is_over() and site.left_of(:clay) == 4
}

test "a house is laid only while there's time, and nothing else is laid" {
  var site = Worksite(Evening.first_frost.supplies())
  site.use_tool(each(Tool.clay, :stone, :logs, :needles), grid.at(30, 10))
  begun = site
  site.lay_house(samples.tumbled_fire_under(2))
  expect site == begun

  site.use_tool(:dig, grid.at(30, 10))
  ms = each(59_999, 60_000)
  site.spend(ms)
  site.lay_house(samples.tumbled_fire_under(2))
  expect site.layout == if ms < 60_000 { samples.tumbled_fire_under(2) } else { plan.shell }
}
