// How heat soaks from square to square. It's counted in whole units above the cold of the night,
// so that every unit can be accounted for.
import ./grid { Side, Spot }
import ./plan { Layout, Material }

// This many units warm one square of stone by a degree.
pub const per_degree = 1000

pub type Heats = List<Size> where it.size == grid.size

pub const cold: Heats = List.filled(grid.size, 0)

// In a minute, one part in this many of a difference in temperature is passed on.
pub type Resistance = Int where 2 <= it <= 1000

pub const stone_resistance = 10

// Air holds little heat, so the same amount makes it this many times hotter than stone.
const air_lightness = 16

fn temperature(material: Material, heat: Size) -> Size {
  if material.is_open { heat * air_lightness } else { heat }
}

pub fn degrees(material: Material, heat: Size) -> Int { temperature(material, heat) / per_degree }

// The heat that passes in a minute, from one temperature to another. It's negative if it goes back.
pub fn flow(from: Size, to: Size, resistance: Resistance) -> Int {
  claim never panics

  (from - to) / resistance
}

// The second square is below the first, or to its right.
table resistance_between(first: Material, second: Material, side: Side) -> Resistance {
  :wall                    | _                        | _      => 900
  _                        | :wall                    | _      => 900
  :air or :needles or :log | _                        | _      => 90
  // Smoke hugs a ceiling, and heats that most.
  _                        | :air or :needles or :log | :below => 36
  _                        | :air or :needles or :log | _      => 90
  :pot                     | :pot                     | _      => 2
  :clay                    | :clay                    | _      => 30
  :clay                    | _                        | _      => 20
  _                        | :clay                    | _      => 20
  _                        | _                        | _      => stone_resistance
}

data Contact { first: Spot, second: Spot, side: Side }

// Squares trade with one neighbor at a time, in alternate rows and then in alternate columns. So
// no trade can overshoot, and heat travels equally fast in each direction.
const contacts: List<Contact> =
  every_other(:below, 0) + every_other(:below, 1) + every_other(:right, 0) + every_other(:right, 1)

fn every_other(side: Side, parity: Int) -> List<Contact> {
  grid.spots.filter_map(first => {
    position = if side == :below { grid.row_of(first) } else { grid.column_of(first) }
    if position % 2 != parity { return none }
    Contact { first, second: try grid.beside(first, side), side }
  })
}

// Lets heat soak through the house for a minute.
pub fn conduct(edit heats: Heats, layout: Layout) {
  claim heats.sum() == (old heats).sum()

  for contact in contacts {
    Contact { first, second, side } = contact
    passed = flow(
      temperature(layout[first], heats[first]),
      temperature(layout[second], heats[second]),
      resistance_between(layout[first], layout[second], side),
    )
    heats[first] -= passed
    heats[second] += passed
  }
}

const pot_resistance = 24

// Lets the floor warm the room, and the pot steam, for a minute. Returns the heat that they lose.
pub fn give_off(edit heats: Heats, layout: Layout, snugness: Resistance) -> Size {
  claim heats.sum() + result == (old heats).sum()

  var total: Size = 0
  for spot in grid.spots {
    resistance = match layout[spot] {
      :floor => snugness
      :pot => pot_resistance
      else => continue
    }

    lost = flow(heats[spot], 0, resistance)
    heats[spot] -= lost
    total += lost
  }

  total
}
