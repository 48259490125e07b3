// Ready-made houses, for the opening titles and for tests.
import ./grid
import ./plan { Layout, Material }

// Fills the empty squares from one corner of a box to the other.
pub fn fill(edit layout: Layout, material: Material, from: (Int, Int), to: (Int, Int)) {
  for row in from.1..=to.1 {
    for column in from.0..=to.0 {
      spot = grid.at(column, row)
      if layout[spot] == :air { layout[spot] = material }
    }
  }
}

// There are two good fires. Each has First Frost's 27 logs, and four heaps of needles on top. They
// differ only in one log's place, which changes a night's heat very slightly.

// The logs are stacked square, so the one at the top corner is about to tumble into the throat.
pub fn square_fire() -> Layout {
  var layout: Layout = plan.shell
  fill(edit layout, :log, (1, 8), (9, 10))
  with_needles(layout)
}

// That log has already tumbled, so nothing is about to fall.
pub fn tumbled_fire() -> Layout { with_needles(tumbled_logs()) }

pub fn tumbled_logs() -> Layout {
  var layout: Layout = plan.shell
  fill(edit layout, :log, (1, 9), (9, 10))
  fill(edit layout, :log, (1, 8), (8, 8))
  fill(edit layout, :log, (10, 9), (10, 9))
  layout
}

fn with_needles(take layout: Layout) -> Layout {
  fill(edit layout, :needles, (2, 7), (5, 7))
  layout
}

pub fn square_fire_under(layers: Int) -> Layout { with_slab(square_fire(), layers) }
pub fn tumbled_fire_under(layers: Int) -> Layout { with_slab(tumbled_fire(), layers) }

// Even layers of stone, on a shelf of clay.
pub fn with_slab(take layout: Layout, layers: Int) -> Layout {
  fill(edit layout, :stone, (13, 1), (48, layers))
  fill(edit layout, :clay, (13, layers + 1), (48, layers + 1))
  layout
}

// The stone is thickest by the fire, where the smoke is hottest.
pub fn wedge(near_row: Int, far_row: Int) -> Layout {
  var layout: Layout = square_fire()
  for spot in grid.line(grid.at(13, near_row), grid.at(48, far_row)) {
    layout[spot] = :clay
    fill(edit layout, :stone, (grid.column_of(spot), 1), (grid.column_of(spot), grid.row_of(spot)))
  }

  layout
}

// A long fuse leads under a baffle, to a log with two stones on it. They fall in the last minute.
pub fn long_fuse() -> Layout {
  var layout: Layout = plan.shell
  fill(edit layout, :needles, (10, 9), (12, 9))
  fill(edit layout, :needles, (9, 10), (22, 10))
  fill(edit layout, :log, (23, 10), (44, 10))
  fill(edit layout, :clay, (36, 1), (37, 8))
  fill(edit layout, :stone, (38, 8), (38, 9))
  layout
}

// Four loose stones on the tumbled fire, which fall into the throat as the last of it burns.
pub fn late_cave_in() -> Layout {
  var layout: Layout = tumbled_fire()
  fill(edit layout, :stone, (8, 6), (8, 7))
  fill(edit layout, :stone, (9, 7), (9, 8))
  layout
}

// The corners of a plug that fills the chimney's whole width.
pub const cork = ((52, 3), (53, 3))

pub fn with_cork(take layout: Layout) -> Layout {
  fill(edit layout, :clay, cork.0, cork.1)
  layout
}

// The corners of a shelf that keeps the fire's heat from the pot.
pub const pot_shield = ((1, 4), (9, 4))

pub fn with_pot_shield(take layout: Layout) -> Layout {
  fill(edit layout, :clay, pot_shield.0, pot_shield.1)
  layout
}
