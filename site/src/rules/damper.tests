import ./grid
import ./house
import ./night { Night }
import ./plan { Layout }
import ./samples

fn after(minutes: Int, layout: Layout, drops_at: Setting) -> Night {
  var tonight = Night(:first_frost, layout, drops_at: drops_at)
  for _ in 0..minutes { tonight.pass_minute() }
  tonight
}

fn stoked(layers: Int) -> Layout { samples.with_slab(samples.kindled_woodpile(), layers) }

test "the settings are the quarter hours from 8:15 pm to 5:45 am, and then Never" {
  expect settings.size == 40 and settings[..2] == [15, 30] and settings[38..] == [585, left_open]
}

test "at Never, two layers give the sleep that they did before there was a damper" {
  tonight = after(600, stoked(2), left_open)
  expect tonight.sleep() == 6 * 60 + 46 and not tonight.house.is_shut
}

test "dropped at 10:15 pm, it changes nothing until then, and is worth nearly two hours" {
  (early, open) = (after(135, stoked(2), 135), after(135, stoked(2), left_open))
  expect early.house == open.house and early.diary == open.diary

  tonight = after(600, stoked(2), 135)
  expect tonight.sleep() == 8 * 60 + 31 and tonight.rice() == :cooked
}

test "over one layer, a quarter of an hour sooner is worth 22 minutes" {
  expect after(600, stoked(1), 150).sleep() == 7 * 60 + 38
  expect after(600, stoked(1), 135).sleep() == 8 * 60
}

test "once it has dropped, nothing burns or leaves by the chimney, but heat still soaks" {
  drops_at: Setting = each(15, 120, 585)
  (before, dawn) = (after(drops_at, stoked(2), drops_at), after(600, stoked(2), drops_at))
  expect dawn.house.fire == before.house.fire and dawn.house.wasted == before.house.wasted
  expect dawn.house.floor() != before.house.floor()
  expect dawn.house.flames() == 0 and not dawn.house.is_choked()
}

test "things still fall once it has dropped" {
  var layout: Layout = copy plan.shell
  layout[grid.at(30, 1)] = :stone
  var lit = house.House(layout)
  lit.drop_damper()
  for _ in 0..9 { lit.pass_minute(60) }
  expect lit.layout[grid.at(30, 10)] == :stone
}
