import ./samples
import ./worksite

fn after(minutes: Int, layout: Layout) -> House {
  var house = House(layout)
  for _ in 0..minutes { house.pass_minute(60) }
  house
}

test "a house with no fuel stays cold" { expect after(30, plan.shell).heats == heat.cold }

test "the floor is hottest at the fire's end" {
  floor = after(90, samples.bare()).floor()
  expect floor[3] > floor[18] > floor[33] > 0
}

test "a plug in the chimney chokes the fire" {
  var layout: Layout = samples.bare()
  samples.fill(edit layout, :clay, (52, 3), (53, 3))
  house = after(30, layout)
  expect house.is_choked() and house.flames() == 0 and house.heats == heat.cold
}

test "stone that falls during the night can choke the fire" {
  // The stones stand on needles in the only gap, and drop into it when those have burnt.
  var layout: Layout = samples.bare()
  samples.fill(edit layout, :needles, (10, 9), (12, 9))
  samples.fill(edit layout, :clay, (10, 7), (10, 8))
  samples.fill(edit layout, :stone, (11, 8), (11, 8))
  samples.fill(edit layout, :clay, (13, 10), (13, 10))
  expect after(5, layout).flames() > 0
  house = after(200, layout)
  expect house.is_choked() and house.fire.unburnt.sum() > 0
}

test "over the same fire, a thicker slab is hottest later, and is warmer at dawn" {
  set_time_limit(2m)
  var previous = (0, 0)
  for layers in 1..=4 {
    var house = House(samples.slab(layers)), history = List<Int>()
    for _ in 0..600 {
      house.pass_minute(60)
      history.push(house.floor().sum())
    }

    hottest_at = history.find(history.max() else 0) else 0
    expect hottest_at > previous.0 and history[599] > previous.1
    previous = (hottest_at, history[599])
  }
}

test "any jumble of materials can be lit" (daubs: List<(worksite.Tool, Spot, Spot)>) {
  set_time_limit(2m)
  var layout: Layout = samples.bare()
  for (tool, from, to) in daubs {
    for spot in grid.line(from, to) {
      if not layout[spot].is_fixed { layout[spot] = tool.leaves }
    }
  }

  house = after(15, layout)
  for spot in grid.spots {
    expect (house.fire.unburnt[spot] > 0) == (house.layout[spot] is :log | :needles)
  }
}
