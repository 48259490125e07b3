import ./grandmother
import ./grid
import ./house
import ./night { Night }
import ./plan { Layout }
import ./samples { stoked }

fn after(minutes: Int, layout: Layout, drops_at: Setting) -> Night {
  var tonight = Night(:first_frost, layout, drops_at: drops_at)
  for _ in 0..minutes { tonight.pass_minute() }
  tonight
}

test "the settings are the quarter hours from 8:15 pm to 5:45 am, and then Never" {
  expect settings.size == 40 and settings[..2] == [15, 30] and settings[38..] == [585, left_open]
}

test "at Never, two layers give the sleep that they did before there was a damper" {
  tonight = after(600, stoked(2), left_open)
  expect tonight.sleep() == 6 * 60 + 46 and not tonight.house.is_shut
}

test "dropped at 10:15 pm, it changes nothing until then, and is worth nearly two hours" {
  (early, open) = (after(135, stoked(2), 135), after(135, stoked(2), left_open))
  expect early.house == open.house and early.diary == open.diary

  tonight = after(600, stoked(2), 135)
  expect tonight.sleep() == 8 * 60 + 31 and tonight.rice() == :cooked and not tonight.has_smoked
}

test "over one layer, a quarter of an hour sooner is worth 22 minutes" {
  expect after(600, stoked(1), 150).sleep() == 7 * 60 + 38
  expect after(600, stoked(1), 135).sleep() == 8 * 60
}

test "once it has dropped, nothing burns or leaves by the chimney, but heat still soaks" {
  drops_at: Setting = each(15, 120, 585)
  (before, dawn) = (after(drops_at, stoked(2), drops_at), after(600, stoked(2), drops_at))
  expect dawn.house.fire == before.house.fire and dawn.house.wasted == before.house.wasted
  expect dawn.house.floor() != before.house.floor()
  expect dawn.house.flames() == 0 and not dawn.house.is_choked()
}

test "things still fall once it has dropped" {
  var layout: Layout = copy plan.shell
  layout[grid.at(30, 1)] = :stone
  var lit = house.House(layout)
  lit.drop_damper()
  for _ in 0..9 { lit.pass_minute(60) }
  expect lit.layout[grid.at(30, 10)] == :stone
}

test "dropped at 10:00 pm, it costs her an hour of coughing on a cozy floor" {
  var tonight = Night(:first_frost, stoked(2), drops_at: 120), cozy_minutes = 0
  while not tonight.is_over() {
    tonight.pass_minute()
    feel = grandmother.feel_at(tonight.house.floor(), tonight.grandmother.place)
    if feel == :cozy { cozy_minutes += 1 }
  }

  expect tonight.diary[120..180].all(entry => entry.mood == :coughing)
  expect tonight.minutes_spent(:coughing) == 60 and tonight.diary[189].mood == :asleep
  expect tonight.sleep() == 7 * 60 + 23 and cozy_minutes == 8 * 60 + 23
}

test "dropped at 8:15 pm, it leaves her coughing on a cold floor, and the rice raw" {
  tonight = after(600, stoked(2), 15)
  expect tonight.sleep() == 0 and tonight.rice() == :raw and tonight.minutes_spent(:coughing) == 60
}

test "there's no smoke from a fire that's choked, unlit or not there" {
  var corked: Layout = stoked(2)
  samples.fill(edit corked, :clay, (52, 3), (53, 3))
  for layout in [corked, samples.with_slab(samples.woodpile(), 2), plan.shell] {
    expect after(600, layout, 15).minutes_spent(:coughing) == 0
  }
}

test "there's no smoke once the fire is out, however much wood it missed" {
  var layout: Layout = stoked(2)
  samples.fill(edit layout, :log, (30, 10), (39, 10))
  tonight = after(600, layout, 300)
  expect tonight.house.has_fuel_to_lose() and not tonight.has_smoked
}

test "nothing would burn behind stones that fell a moment ago" {
  set_time_limit(2m)
  expect after(599, samples.long_fuse(), left_open).house.would_burn()
  caved_in = after(600, samples.long_fuse(), left_open).house
  expect caved_in.flames() > 0 and not caved_in.would_burn()
}

test "she rolls and hops through the smoke as usual" {
  // The stray logs keep more than a tenth unburnt until the floor is about to scorch her.
  var layout: Layout = samples.bare()
  samples.fill(edit layout, :log, (30, 10), (33, 10))
  smoky = after(600, layout, 150).diary[150..210]
  expect smoky.all(entry => entry.mood is :coughing | :scorched)
  expect smoky.any(entry => entry.mood == :scorched) and smoky.any(entry => entry.mood == :coughing)

  // By then she has nowhere left to roll, so this has the smoke come as the floor first warms.
  early = after(600, layout, 45).diary[45..105]
  expect early.all(entry => entry.mood == :coughing) and early[59].place != early[0].place
}

test "smoke runs alongside her hunger, and doesn't put it off" {
  var layout: Layout = stoked(2)
  samples.fill(edit layout, :clay, (1, 4), (9, 4))
  moods = after(600, layout, 105).diary.map(entry => entry.mood)
  expect moods[105..165].all(mood => mood == :coughing)
  expect moods[165..180].all(mood => mood == :asleep)
    and moods[180..210].all(mood => mood == :hungry)
}

test "the fire is timed as it gets down to a tenth, if it ever does" {
  expect after(600, stoked(2), left_open).died_down_at == 133
  expect after(132, stoked(2), left_open).house.has_fuel_to_lose()
  expect not after(133, stoked(2), left_open).house.has_fuel_to_lose()
  expect after(600, stoked(2), 135).died_down_at == 133
  expect after(600, stoked(1), 150).died_down_at == 131
  expect after(600, stoked(2), 120).died_down_at is none
  expect after(600, plan.shell, 15).died_down_at is none
}
