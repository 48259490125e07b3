import random
import ./evening { Evening }
import ./samples
import ./worksite

fn after(minutes: Int, layout: Layout) -> House {
  var house = House(layout)
  for _ in 0..minutes { house.pass_minute(60) }
  house
}

test "a house with no fuel stays cold" { expect after(30, plan.shell).heats == heat.cold }

test "the floor is hottest at the fire's end" {
  floor = after(90, samples.square_fire()).floor()
  expect floor[3] > floor[18] > floor[33] > 0
}

test "once the fire is out, the chimney takes only a percent or so of the heat by dawn" {
  (embers, dawn) =
    (after(300, samples.square_fire_under(4)), after(600, samples.square_fire_under(4)))
  expect embers.flames() == 0
  expect 5 <= 1000 * (dawn.wasted - embers.wasted) / embers.heats.sum() <= 20
}

test "a plug in the chimney chokes the fire" {
  layout = samples.with_cork(samples.square_fire())
  house = after(30, layout)
  expect house.was_choked_last_minute() and house.flames() == 0 and house.heats == heat.cold
}

test "needles that are walled in show no flame, though the rest of the fire does" {
  var layout: Layout = copy plan.shell
  layout[grid.at(2, 10)] = :needles
  layout[grid.at(7, 10)] = :needles
  samples.fill(edit layout, :clay, (6, 9), (8, 10))
  house = after(1, layout)
  expect grid.spots.filter(spot => house.is_burning_at(spot)) == [grid.at(2, 10)]
}

// Walls hang from the floor and rise from the ground in turn, and each leaves a gap of one square.
fn zigzag(walls: Int) -> Layout {
  var layout: Layout = samples.square_fire()
  for wall in 0..walls {
    column = 14 + 2 * wall
    samples.fill(edit layout, :clay, (column, 1 + wall % 2), (column, 9 + wall % 2))
  }

  layout
}

// How much of their usual 12,000 units the four heaps of needles give up in the first minute.
fn percent_of_usual_pace(layout: Layout) -> Int {
  house = after(1, layout)
  100 * (house.laid - house.fire.unburnt.sum()) / (4 * 12_000)
}

test "the more a flue winds, the slower its fire, but the heat still reaches the floor" {
  paces = [0, 1, 2, 4, 8, 17].map(walls => percent_of_usual_pace(zigzag(walls)))
  expect 100 <= paces[0] <= 120 and 20 <= paces[5] <= 30
  for i in 1..paces.size { expect paces[i] < paces[i - 1] }
  expect after(180, zigzag(17)).floor()[0] > 0
}

// The claims only promise a tenth, which they'd keep even if the draft had died.
test "any way through a maze of clay draws well enough for a fifth of the usual pace" (seed: u32) {
  set_time_limit(2m)
  var dice = random.new(seed)
  var layout: Layout = samples.square_fire()
  var order: List<Spot> = copy grid.spots
  dice.shuffle(edit order)
  for daubs in order.chunks(4) {
    var daubed: Layout = layout
    for spot in daubs {
      if layout[spot] == :air { daubed[spot] = :clay }
    }

    is_vented = flue.find_vented(daubed)
    if flue.draws(is_vented) and is_vented[grid.at(2, 7)] { layout = daubed }
  }

  expect 20 <= percent_of_usual_pace(layout) < 100
}

test "stone that falls during the night can choke the fire" {
  // The stones stand on needles in the only gap, and drop into it when those have burnt.
  var layout: Layout = samples.square_fire()
  samples.fill(edit layout, :needles, (10, 9), (12, 9))
  samples.fill(edit layout, :clay, (10, 7), (10, 8))
  samples.fill(edit layout, :stone, (11, 8), (11, 8))
  samples.fill(edit layout, :clay, (13, 10), (13, 10))
  expect after(5, layout).flames() > 0
  house = after(200, layout)
  expect house.was_choked_last_minute() and house.fire.unburnt.sum() > 0
}

test "over the same fire, a thicker slab is hottest later, and is warmer at dawn" {
  set_time_limit(2m)
  var previous = (0, 0)
  for layers in 1..=4 {
    var house = House(samples.square_fire_under(layers)), history = List<Int>()
    for _ in 0..600 {
      house.pass_minute(60)
      history.push(house.floor().sum())
    }

    hottest_at = history.find(history.max() else 0) else 0
    expect hottest_at > previous.0 and history[599] > previous.1
    previous = (hottest_at, history[599])
  }
}

// The same floor as `samples.square_fire_under`, over so many logs and four heaps of needles.
fn slab_over(logs: Int, layers: Int) -> Layout {
  var layout: Layout = samples.square_fire_under(layers)
    .map(material => if material.is_open { :air } else { material })
  for i in 0..logs + 4 {
    layout[grid.at(1 + i % 9, 10 - i / 9)] = if i < logs { :log } else { :needles }
  }

  layout
}

test "on each night, over fires of all sizes, each layer warms later and is warmer at dawn" {
  set_time_limit(2m)
  chosen = each(Evening.all)
  (logs, is_narrowed) = (each(3, chosen.logs / 2, chosen.logs), each(false, true))
  var previous = (0, 0, 0)
  for layers in 0..=5 {
    var layout: Layout = slab_over(logs, layers)
    if is_narrowed { samples.fill(edit layout, :clay, (52, 1), (52, 5)) }
    var house = House(layout), history = List<Int>()
    for _ in 0..600 {
      house.pass_minute(chosen.snugness)
      history.push(house.heats[13..49].sum() / 36)
    }

    felt_at = history.find_where(mean => mean >= 3 * heat.per_degree) else 0
    hottest_at = history.find(history.max() else 0) else 0
    expect felt_at > previous.0 and hottest_at > previous.1 and history[599] > previous.2
    previous = (felt_at, hottest_at, history[599])
  }
}

test "any jumble of materials can be lit" (daubs: List<(worksite.Tool, Spot, Spot)>) {
  set_time_limit(2m)
  var layout: Layout = samples.square_fire()
  for (tool, from, to) in daubs {
    for spot in grid.line(from, to) {
      if not layout[spot].is_fixed { layout[spot] = tool.leaves }
    }
  }

  house = after(15, layout)
  for spot in grid.spots {
    expect (house.fire.unburnt[spot] > 0) == (house.layout[spot] is :log | :needles)
  }
}
