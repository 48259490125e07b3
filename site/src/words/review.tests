import ../rules/grid
import ../rules/plan { Layout }
import ../rules/samples

fn lesson_of(layout: Layout) -> Text {
  var tonight = Night(:first_frost, layout)
  while not tonight.is_over() { tonight.pass_minute() }
  lesson(tonight).cut('.').0
}

test "the lesson names the mistake" {
  expect lesson_of(plan.shell) == "Nothing caught"
  expect lesson_of(samples.slab(9)) == "The flue was blocked"
  expect lesson_of(samples.bare()) == "The floor ran too hot"

  var layout: Layout = copy plan.shell
  layout[grid.at(2, 10)] = :needles
  expect lesson_of(layout) == "The rice stayed raw"
  layout[grid.at(6, 10)] = :log
  expect lesson_of(layout) == "Much of the wood never burned"
}

test "the map names its hottest and coolest places" {
  expect landmarks([30, 95, 20, 50]) == [
    Landmark { name: "Mount Cinder", along: 1, degrees: 95 },
    Landmark { name: "Cape Goosebump", along: 2, degrees: 20 },
  ]
  expect landmarks([30, 40]).size == 1
}
