import ../rules/evening { Evening }

test "the chalked shelf is never lower than the night's stone can fill" {
  expect Evening.all.map(chosen => layers_for(Worksite(chosen.supplies()))) == [4, 4, 2]
}
