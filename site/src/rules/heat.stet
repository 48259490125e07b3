// How heat soaks from square to square. It's counted in whole units above the cold of the night,
// so that every unit can be accounted for.
import ./grid { Side, Spot }
import ./plan { Layout, Material }

part proofs/heat

// This many units warm one square of stone by a degree.
pub const per_degree = 1000

pub type Heats = List<Size> where it.size == grid.size

pub const cold: Heats = List.filled(grid.size, 0)

// In a minute, one part in this many of a difference in temperature is passed on.
pub type Resistance = Int where 2 <= it <= 1000

pub const stone_resistance = 10

// Air holds little heat, so the same amount makes it this many times hotter than stone.
const air_lightness = 16

fn temperature(material: Material, heat: Size) -> Size {
  if material.is_open { heat * air_lightness } else { heat }
}

pub fn degrees(material: Material, heat: Size) -> Int { temperature(material, heat) / per_degree }

// The heat that passes in a minute, from one temperature to another. It's negative if it goes back.
pub fn flow(from: Size, to: Size, resistance: Resistance) -> Int {
  claim never panics

  (from - to) / resistance
}

// The second square is below the first, or to its right.
table resistance_between(first: Material, second: Material, side: Side) -> Resistance {
  :wall                    | _                        | _      => 900
  _                        | :wall                    | _      => 900
  :air or :needles or :log | _                        | _      => 90
  // Smoke hugs a ceiling, and heats that most.
  _                        | :air or :needles or :log | :below => 36
  _                        | :air or :needles or :log | _      => 90
  :pot                     | :pot                     | _      => 2
  :clay                    | :clay                    | _      => 30
  :clay                    | _                        | _      => 20
  _                        | :clay                    | _      => 20
  _                        | _                        | _      => stone_resistance
}

// Squares trade with one neighbor at a time, in alternate rows and then in alternate columns. So
// no trade can overshoot, and heat travels equally fast in each direction.
table Round    | side: Side | step: Int    | parity: Int {
  even_rows    | :below     | grid.columns | 0
  odd_rows     | :below     | grid.columns | 1
  even_columns | :right     | 1            | 0
  odd_columns  | :right     | 1            | 1
}

// Lets heat soak through the house for a minute.
pub fn conduct(edit heats: Heats, layout: Layout) {
  claim heats.sum() == (old heats).sum()
  claim heats == conducted(old heats, layout)

  // Heat never runs uphill, so no square gets hotter than the hottest was.
  claim every limit: Size {
    if is_within(limit, old heats, layout) { is_within(limit, heats, layout) }
  } by {
    stays_within(limit, old heats, layout)
  }

  trade(edit heats, layout, :even_rows)
  trade(edit heats, layout, :odd_rows)
  trade(edit heats, layout, :even_columns)
  trade(edit heats, layout, :odd_columns)
}

pub spec fn is_within(limit: Int, heats: [Int], layout: Layout) -> Bool {
  heats.size == grid.size
    and every spot: Spot { exact_temperature(layout[spot], heats[spot]) <= limit }
}

fn trade(edit heats: Heats, layout: Layout, round: Round) {
  claim heats.sum() == (old heats).sum()
  claim every spot: Spot { heats[spot] == traded(old heats, layout, round, spot) }
  claim heats == after_round(old heats, layout, round)

  (side, step, parity) = (round.side, round.step, round.parity)
  (start, end, stride) = if side == :below {
    (0, grid.columns, 1)
  } else {
    (parity, grid.columns - 1, 2)
  }

  for row in 0..grid.rows {
    if side == :below and (row % 2 != parity or row == grid.rows - 1) { continue }
    var column = start
    while column < end {
      invariant 0 <= column <= grid.columns and (side == :below or column % 2 == parity)
      invariant is_traded_before(row * grid.columns + column, heats, old heats, layout, round)

      first = row * grid.columns + column
      second = first + step
      amount = flow(
        temperature(layout[first], heats[first]),
        temperature(layout[second], heats[second]),
        resistance_between(layout[first], layout[second], side),
      )
      heats[first] -= amount
      heats[second] += amount
      column += stride
    }
  }
}

spec fn exact_temperature(material: Material, heat: Int) -> Int {
  if material.is_open { heat * air_lightness } else { heat }
}

spec fn passed(from: Material, from_heat: Int, to: Material, to_heat: Int, side: Side) -> Int {
  (exact_temperature(from, from_heat) - exact_temperature(to, to_heat))
    / resistance_between(from, to, side)
}

// Whether this square trades with the one that's a step further on.
spec fn is_leader(round: Round, spot: Spot) -> Bool {
  claim if result { spot + round.step < grid.size }

  (column, row) = (grid.column_of(spot), grid.row_of(spot))
  if round.side == :below { return row % 2 == round.parity and row < grid.rows - 1 }
  column % 2 == round.parity and column < grid.columns - 1
}

// The first square of the pair that this one is in.
spec fn leader_of(round: Round, spot: Spot) -> Spot? {
  if is_leader(round, spot) { return spot }
  first = try Spot.of(spot - round.step)
  if is_leader(round, first) { first } else { none }
}

// A square's heat after one round of trades.
spec fn traded(heats: [Int], layout: Layout, round: Round, spot: Spot) -> Int {
  require heats.size == grid.size

  first = leader_of(round, spot) else return heats[spot]
  amount = passed(
    layout[first],
    heats[first],
    layout[first + round.step],
    heats[first + round.step],
    round.side,
  )
  if spot == first { heats[spot] - amount } else { heats[spot] + amount }
}

spec fn after_round(heats: [Int], layout: Layout, round: Round) -> [Int] {
  opaque

  require heats.size == grid.size
  claim result.size == grid.size
  claim every spot: Spot { result[spot] == traded(heats, layout, round, spot) }

  range_list(0, grid.size).map(spot => traded(heats, layout, round, spot))
}

pub spec fn conducted(heats: [Int], layout: Layout) -> [Int] {
  require heats.size == grid.size
  claim result.size == grid.size

  by_rows = after_round(after_round(heats, layout, :even_rows), layout, :odd_rows)
  after_round(after_round(by_rows, layout, :even_columns), layout, :odd_columns)
}

spec fn is_traded_before(
  next: Int,
  heats: Heats,
  before: Heats,
  layout: Layout,
  round: Round,
) -> Bool {
  every spot: Spot {
    is_done = leader_of(round, spot) is some(first) and first < next
    heats[spot] == if is_done { traded(before, layout, round, spot) } else { before[spot] }
  }
}

const pot_resistance = 24

pub data GivenOff { by_floor: Size = 0, by_pot: Size = 0 }

// Lets the floor warm the room, and the pot steam, for a minute. Returns the heat that they lose.
pub fn give_off(edit heats: Heats, layout: Layout, snugness: Resistance) -> GivenOff {
  claim heats.sum() + result.by_floor + result.by_pot == (old heats).sum()
  claim every spot: Spot {
    heats[spot] == kept(layout[spot], (old heats)[spot], snugness)
  }

  var total = GivenOff {}
  for spot in 0..grid.size {
    resistance = match layout[spot] {
      :floor => snugness
      :pot => pot_resistance
      else => continue
    }

    lost = flow(heats[spot], 0, resistance)
    heats[spot] -= lost
    if layout[spot] == :floor { total.by_floor += lost } else { total.by_pot += lost }
  }

  total
}

pub spec fn kept(material: Material, heat: Int, snugness: Resistance) -> Int {
  match material {
    :floor => heat - heat / snugness
    :pot => heat - heat / pot_resistance
    else => heat
  }
}

// What `conduct` and then `give_off` leave in each square.
pub spec fn soaked(heats: [Int], layout: Layout, snugness: Resistance) -> [Int] {
  opaque

  require heats.size == grid.size
  claim result.size == grid.size
  claim every spot: Spot {
    result[spot] == kept(layout[spot], conducted(heats, layout)[spot], snugness)
  }

  range_list(0, grid.size).map(spot => kept(layout[spot], conducted(heats, layout)[spot], snugness))
}
