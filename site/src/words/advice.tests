import random
import ../rules/evening { Evening }
import ../rules/house { House }
import ../rules/worksite { Tool }

test "the chalked shelf is never lower than the night's stone can fill" {
  expect Evening.all.map(chosen => layers_for(Worksite(chosen.supplies()))) == [4, 4, 2]
}

test "a builder whose needles miss the logs is only asked to sprinkle while some are left" {
  var site = Worksite(each(Evening.all).supplies())
  site.use_tool(:logs, grid.at(5, 10))
  strewn = each(0..=14)
  for column in 20..20 + strewn { site.use_tool(:needles, grid.at(column, 10)) }
  words = for_site(site).words
  expect words.contains("pine needles") and words.starts_with("Sprinkle") == (strewn < 14)
}

test "a builder whose fire is sealed under clay is told to dig it free, and not to light it" {
  var site = Worksite(Evening.first_frost.supplies())
  for column in 1..=9 {
    site.use_tool(if column < 8 { :logs } else { :needles }, grid.at(column, 10))
    site.use_tool(:clay, grid.at(column, 9))
  }

  expect for_site(site).words.contains("so that air can reach")
  site.use_tool(:dig, grid.at(1, 9))
  expect for_site(site) == :ready
}

test "whenever the advice is to light the fire, a log is burning ten minutes later" (seed: u32) {
  set_time_limit(2m)
  var dice = random.new(seed), site = Worksite(Evening.first_frost.supplies())
  tools = [Tool.clay, :stone, :stone, :logs, :needles]
  for _ in 0..30 {
    site.use_tool(tools[dice.below(tools.size)], grid.at(1 + dice.below(9), 8 + dice.below(3)))
  }

  for _ in 0..2 * grid.rows { site.settle(false) }
  var house = House(site.layout)
  for _ in 0..10 { house.pass_minute(60) }
  is_log_burning = grid.spots.any(spot => {
    house.layout[spot] == :log and house.fire.unburnt[spot] < fire.heat_held_by(:log)
  })

  expect is_log_burning or for_site(site) != :ready
}
