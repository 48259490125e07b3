// Everything below the floor's paper is a grid of squares, numbered row by row from the top left.

pub const columns = 56
pub const rows = 12
pub const size = columns * rows

pub type Column = Int where 0 <= it < columns
pub type Row = Int where 0 <= it < rows
pub type Spot = Int where 0 <= it < size

pub const spots: List<Spot> = List.filled_by(size, spot => spot)

pub type Side = above | below | left | right

pub fn at(column: Column, row: Row) -> Spot { row * columns + column }
pub fn column_of(spot: Spot) -> Column { spot % columns }
pub fn row_of(spot: Spot) -> Row { spot / columns }

// Returns none for a place that's off the grid.
pub fn find(column: Int, row: Int) -> Spot? { at(try Column.of(column), try Row.of(row)) }

pub fn beside(spot: Spot, side: Side) -> Spot? {
  match side {
    :above => Spot.of(spot - columns)
    :below => Spot.of(spot + columns)
    :left => if column_of(spot) > 0 { spot - 1 } else { none }
    :right => if column_of(spot) < columns - 1 { spot + 1 } else { none }
  }
}

pub fn share_edge(a: Spot, b: Spot) -> Bool {
  (column_of(a) - column_of(b)).abs() + (row_of(a) - row_of(b)).abs() == 1
}

pub fn neighbors(spot: Spot) -> List<Spot> {
  claim every other: Spot { result.has(other) == share_edge(spot, other) }

  Side.all.filter_map(side => beside(spot, side))
}

pub spec fn touch(a: Spot, b: Spot) -> Bool {
  (column_of(a) - column_of(b)).abs() <= 1 and (row_of(a) - row_of(b)).abs() <= 1
}

// A square and all that touch it, even by a corner.
pub fn around(spot: Spot) -> List<Spot> {
  claim every other: Spot { result.has(other) == touch(spot, other) }

  var found = List<Spot>()
  for down in -1..=1 {
    for across in -1..=1 {
      if find(column_of(spot) + across, row_of(spot) + down) is some(near) { found.push(near) }
    }
  }

  found
}

// The squares along a straight line, both ends included. Each one touches the next.
pub fn line(from: Spot, to: Spot) -> List<Spot> {
  across = column_of(to) - column_of(from)
  down = row_of(to) - row_of(from)
  steps = max(across.abs(), down.abs())
  if steps == 0 { return [from] }

  List.filled_by(steps + 1, step => {
    at(column_of(from) + rounded(across * step, steps), row_of(from) + rounded(down * step, steps))
  })
}

fn rounded(numerator: Int, denominator: Int) -> Int {
  (2 * numerator + denominator).floor_div(2 * denominator)
}
