import ../rules/evening { Evening }

test "the chalked shelf is never lower than the night's stone can fill" {
  expect Evening.all.map(chosen => layers_for(Worksite(chosen.supplies()))) == [4, 4, 2]
}

test "a builder whose needles miss the logs is only asked to sprinkle while some are left" {
  var site = Worksite(each(Evening.all).supplies())
  site.use_tool(:logs, grid.at(5, 10))
  strewn = each(0..=14)
  for column in 20..20 + strewn { site.use_tool(:needles, grid.at(column, 10)) }
  words = for_site(site).words
  expect words.contains("pine needles") and words.starts_with("Sprinkle") == (strewn < 14)
}
