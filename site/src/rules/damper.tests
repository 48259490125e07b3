import ./grandmother
import ./grid
import ./house
import ./night { Night }
import ./plan { Layout }
import ./samples { night_after, tumbled_fire_under, whole_night }

test "the settings are the quarter hours from 8:15 pm to 5:45 am, and then Never" {
  expect settings.size == 40 and settings[..2] == [15, 30] and settings[38..] == [585, left_open]
}

test "at Never it doesn't drop, and two layers give 6 h 46 min" {
  tonight = whole_night(tumbled_fire_under(2))
  expect tonight.sleep() == 6 * 60 + 46 and not tonight.house.is_shut
}

test "dropped at 10:15 pm, it changes nothing until then, and is worth nearly two hours" {
  (early, open) = (
    night_after(135, tumbled_fire_under(2), drops_at: 135),
    night_after(135, tumbled_fire_under(2)),
  )
  expect early.house == open.house and early.diary == open.diary

  tonight = whole_night(tumbled_fire_under(2), drops_at: 135)
  expect tonight.sleep() == 8 * 60 + 31 and tonight.rice() == :cooked and not tonight.has_smoked
}

test "over one layer, a quarter of an hour sooner is worth 22 minutes" {
  expect whole_night(tumbled_fire_under(1), drops_at: 150).sleep() == 7 * 60 + 38
  expect whole_night(tumbled_fire_under(1), drops_at: 135).sleep() == 8 * 60
}

test "once it has dropped, nothing burns or leaves by the chimney, but heat still soaks" {
  drops_at: Setting = each(15, 120, 585)
  (before, dawn) = (
    night_after(drops_at, tumbled_fire_under(2), drops_at: drops_at),
    whole_night(tumbled_fire_under(2), drops_at: drops_at),
  )
  expect dawn.house.fire == before.house.fire and dawn.house.wasted == before.house.wasted
  expect dawn.house.floor() != before.house.floor()
  expect dawn.house.flames() == 0 and not dawn.house.was_choked_last_minute()
}

test "things still fall once it has dropped" {
  var layout: Layout = copy plan.shell
  layout[grid.at(30, 1)] = :stone
  var lit = house.House(layout)
  lit.drop_damper()
  for _ in 0..9 { lit.pass_minute(60) }
  expect lit.layout[grid.at(30, 10)] == :stone
}

test "dropped at 10:00 pm, it costs her an hour of coughing on a cozy floor" {
  var tonight = Night(:first_frost, tumbled_fire_under(2), drops_at: 120), cozy_minutes = 0
  while not tonight.is_over() {
    tonight.pass_minute()
    feel = grandmother.feel_at(tonight.house.floor(), tonight.grandmother.place)
    if feel == :cozy { cozy_minutes += 1 }
  }

  expect tonight.diary[120..180].all(entry => entry.mood == :coughing)
  expect tonight.minutes_spent(:coughing) == 60 and tonight.diary[189].mood == :asleep
  expect tonight.sleep() == 7 * 60 + 23 and cozy_minutes == 8 * 60 + 23
}

test "dropped at 8:15 pm, it leaves her coughing on a cold floor, and the rice raw" {
  tonight = whole_night(tumbled_fire_under(2), drops_at: 15)
  expect tonight.sleep() == 0 and tonight.rice() == :raw and tonight.minutes_spent(:coughing) == 60
}

test "there's no smoke from a fire that's choked, unlit or not there" {
  corked = samples.with_cork(tumbled_fire_under(2))
  for layout in [corked, samples.with_slab(samples.tumbled_logs(), 2), plan.shell] {
    expect whole_night(layout, drops_at: 15).minutes_spent(:coughing) == 0
  }
}

test "there's no smoke once the fire is out, however much wood it missed" {
  var layout: Layout = tumbled_fire_under(2)
  samples.fill(edit layout, :log, (30, 10), (39, 10))
  tonight = whole_night(layout, drops_at: 300)
  expect tonight.house.has_fuel_to_lose() and not tonight.has_smoked
}

test "nothing would burn behind stones that fell a moment ago" {
  set_time_limit(2m)
  expect night_after(599, samples.long_fuse()).house.would_burn()
  caved_in = whole_night(samples.long_fuse()).house
  expect caved_in.flames() > 0 and not caved_in.would_burn()
}

test "she rolls and hops through the smoke as usual" {
  // The stray logs keep more than a tenth unburnt until the floor is about to scorch her.
  var layout: Layout = samples.square_fire()
  samples.fill(edit layout, :log, (30, 10), (33, 10))
  smoky = whole_night(layout, drops_at: 150).diary[150..210]
  expect smoky.all(entry => entry.mood is :coughing | :scorched)
  expect smoky.any(entry => entry.mood == :scorched) and smoky.any(entry => entry.mood == :coughing)

  // By then she has nowhere left to roll, so this has the smoke come as the floor first warms.
  early = whole_night(layout, drops_at: 45).diary[45..105]
  expect early.all(entry => entry.mood == :coughing) and early[59].place != early[0].place
}

test "smoke runs alongside her hunger, and doesn't put it off" {
  layout = samples.with_pot_shield(tumbled_fire_under(2))
  moods = whole_night(layout, drops_at: 105).diary.map(entry => entry.mood)
  expect moods[105..165].all(mood => mood == :coughing)
  expect moods[165..180].all(mood => mood == :asleep)
    and moods[180..210].all(mood => mood == :hungry)
}

test "the fire is timed as it gets down to a tenth, if it ever does" {
  expect whole_night(tumbled_fire_under(2)).died_down_at == 133
  expect night_after(132, tumbled_fire_under(2)).house.has_fuel_to_lose()
  expect not night_after(133, tumbled_fire_under(2)).house.has_fuel_to_lose()
  expect whole_night(tumbled_fire_under(2), drops_at: 135).died_down_at == 133
  expect whole_night(tumbled_fire_under(1), drops_at: 150).died_down_at == 131
  expect whole_night(tumbled_fire_under(2), drops_at: 120).died_down_at is none
  expect whole_night(plan.shell, drops_at: 15).died_down_at is none
}
