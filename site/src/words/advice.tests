import ../rules/evening { Evening }

test "the chalked shelf is never lower than the night's stone can fill" {
  expect Evening.all.map(chosen => layers_for(Worksite(chosen.supplies()))) == [4, 4, 2]
}

test "a builder whose needles miss the logs is only asked to sprinkle while some are left" {
  var site = Worksite(each(Evening.all).supplies())
  site.use_tool(:logs, grid.at(5, 10))
  strewn = each(0..=14)
  for column in 20..20 + strewn { site.use_tool(:needles, grid.at(column, 10)) }
  words = for_site(site).words
  expect words.contains("pine needles") and words.starts_with("Sprinkle") == (strewn < 14)
}

test "a builder whose fire is sealed under clay is told to dig it free, and not to light it" {
  var site = Worksite(Evening.first_frost.supplies())
  for column in 1..=9 {
    site.use_tool(if column < 8 { :logs } else { :needles }, grid.at(column, 10))
    site.use_tool(:clay, grid.at(column, 9))
  }

  expect for_site(site).words.contains("so that air can reach")
  site.use_tool(:dig, grid.at(1, 9))
  expect for_site(site) == :ready
}
