import ../rules/samples

test "smoke stays out of the stonework, and leaves by the chimney" {
  var house = House(samples.wedge(6, 2)), smoke = Smoke()
  for _ in 0..60 {
    house.pass_minute(60)
    smoke.advance(house, 0.25)
    for puff in smoke.puffs {
      if spot_under(puff.x, puff.y) is some(spot) {
        expect house.layout[spot].is_open
      } else {
        expect puff.x > 1100.0
      }
    }
  }

  expect smoke.puffs.any(puff => puff.y < chimney_pot_y)
}

test "no more smoke leaves the chimney once the damper has dropped" {
  var house = House(samples.wedge(6, 2)), smoke = Smoke()
  for _ in 0..60 {
    house.pass_minute(60)
    smoke.advance(house, 0.25)
  }

  house.drop_damper()
  gone = smoke.puffs.filter(puff => puff.y <= chimney_pot_y).map(puff => puff.seed)
  for _ in 0..20 {
    smoke.advance(house, 0.25)
    expect smoke.puffs.all(puff => puff.y > chimney_pot_y or gone.has(puff.seed))
  }

  expect smoke.puffs.is_empty()
}
