// Puffs of smoke, which ride the same draft that carries the heat.
import browser
import ../rules/grid { Spot }
import ../rules/house { House }
import ../rules/plan
import ./frame { square, x_of, y_of }
import ./ink { Pen, wobble }

const chimney_pot_y = 278.0

data Puff { x: F64, y: F64, seed: Int, age: F64 = 0.0, opacity: F64 = 1.0 }

pub type Smoke { puffs: List<Puff> = [], made: Int = 0, owed: F64 = 0.0 }

pub fn Smoke.new() -> Smoke { Smoke {} }

pub fn Smoke.advance(edit self, house: House, seconds: F64) {
  flames = grid.spots.filter(spot => house.is_burning_at(spot))
  @owed += seconds * 13.0 * F64(flames.size).sqrt()
  while @owed >= 1.0 {
    @owed -= 1.0
    @made += 1
    source = flames[@made % flames.size]
    @puffs.push(Puff { x: x_of(source), y: y_of(source), seed: @made })
  }

  // The steps are short, so that no puff jumps a wall.
  steps = (seconds * 30.0).ceil().to_int_clamped(1, 10)
  for edit puff in @puffs {
    for _ in 0..steps { puff.drift(house, seconds / F64(steps)) }
  }

  @puffs.retain(puff => puff.opacity > 0.0)
}

fn Puff.drift(edit self, house: House, seconds: F64) {
  @age += seconds
  spot = spot_under(@x, @y) else return @rise(seconds, house.is_shut)
  @opacity -= seconds * (if house.was_choked_last_minute() or house.is_shut { 0.6 } else { 0.06 })

  (across, down) = wind_at(house, spot)
  curl = @age * (2.0 + 3.0 * wobble(@seed)) + F64(@seed)
  x = @x + seconds * (across + 55.0 * curl.cos())
  y = @y + seconds * (down + 55.0 * curl.sin() - 40.0 * wobble(@seed + 1))
  if is_clear(house, x, @y) { @x = x }
  if is_clear(house, @x, y) { @y = y }
}

fn Puff.rise(edit self, seconds: F64, is_shut: Bool) {
  if @y > chimney_pot_y {
    // What's in the stack when the slate falls never gets out.
    if is_shut { @opacity = 0.0 } else { @y -= 300.0 * seconds }
    return
  }

  @y -= 80.0 * seconds
  @x += 45.0 * seconds * ((@y / 30.0).sin() + wobble(@seed) - 0.3)
  @opacity -= 0.22 * seconds
}

fn spot_under(x: F64, y: F64) -> Spot? {
  column = try ((x - frame.grid_left) / square).floor().to_int()
  grid.find(column, try ((y - frame.grid_top) / square).floor().to_int())
}

fn is_clear(house: House, x: F64, y: F64) -> Bool {
  y < frame.grid_top or (spot_under(x, y) is some(spot) and house.layout[spot].is_open)
}

// In pixels a second. Slow air is sped up and fast air slowed down, so that both can be watched.
fn wind_at(house: House, spot: Spot) -> (F64, F64) {
  if house.is_shut { return (0.0, 0.0) }
  if plan.chimney_top.has(spot) { return (0.0, -300.0) }
  currents = house.draft.currents[spot]
  pace = 11.0 / (house.draft.leaving(spot) + 0.01).pow(0.65)
  across = currents.sum(current => current.amount * (x_of(current.to) - x_of(spot)))
  down = currents.sum(current => current.amount * (y_of(current.to) - y_of(spot)))
  (pace * across, pace * down)
}

pub fn Smoke.draw(self, pen: Pen) {
  for puff in @puffs {
    if chimney_pot_y - 8.0 < puff.y < frame.grid_top + 8.0 { continue }
    radius = 6.0 + 6.0 * wobble(puff.seed) + max(0.0, chimney_pot_y - puff.y) / 9.0
    ink.dot(pen, puff.x, puff.y, radius, 0.85, opacity: 0.17 * puff.opacity)
    if puff.seed % 3 != 0 { continue }
    ink.placed(pen, puff.x, puff.y, 4.0 * puff.age + F64(puff.seed), () => {
      curl = "M0 0a2.5 2.5 0 0 1 5 0a5 5 0 0 1 -10 0a8 8 0 0 1 13 -6"
      ink.line(pen, curl, 1.6, tone: 0.95, opacity: 0.75 * puff.opacity)
    })
  }
}
