// The clay that a stroke adds besides its own.
fn extra_clay(take layout: Layout, from: Spot, to: Spot) -> List<Spot> {
  var added = List<Spot>()
  for daub in grid.line(from, to) {
    layout = with_clay(layout, daub)
    gap = joint(layout, daub) else continue
    added.push(gap)
    layout = with_clay(layout, gap)
  }

  added.filter(gap => not grid.line(from, to).has(gap)).sorted()
}

test "an upright stroke leaves clay only where it went, even if it wobbles" {
  (top, bottom) = (each(1, 4, 6), each(5, 10))
  for column in 0..grid.columns - 1 {
    for lean in 0..=1 {
      (from, to) = (grid.at(column, top), grid.at(column + lean, bottom))
      expect extra_clay(plan.shell, from, to) == [] and extra_clay(plan.shell, to, from) == []
    }
  }
}

test "a shelf is joined to both walls, whichever way it slopes or is drawn" {
  (near, far) = (grid.at(14, each(1..=5)), grid.at(47, each(1..=5)))
  expect extra_clay(plan.shell, near, far) == [near - 1, far + 1].sorted()
  expect extra_clay(plan.shell, far, near) == [near - 1, far + 1].sorted()
}

test "a shelf isn't joined across the smoke's only way" {
  var layout: Layout = plan.shell
  for row in 5..=10 { layout = with_clay(layout, grid.at(30, row)) }
  expect extra_clay(layout, grid.at(29, 5), grid.at(14, 5)) == []
}
