// The proof that thick stone always warms later and stays warm longer.
//
// It's about even slabs that run the whole width of the grid, and that change each minute by
// `heat.soaked`, as the house does. Every column of such a slab acts like one that stands alone, so
// the comparison is made there. Depth 0 is the floor, which also gives heat to the room.
import ./grid { Column, Spot }
import ./heat { Resistance }
import ./plan { Layout }

spec data Slab {
  thickness: Size,
  snugness: Resistance,
  // The whole slab begins with this heat.
  start: Size,
  // The heat that's kept up under the slab, or none if the fire is out.
  fire: Size?,
}

// Over the same steady heat, a thicker floor is never ahead. With the fire out, it's never the
// cooler.
pub proof fn thick_is_slower(
  layout: Layout,
  thin: Slab,
  thick: Slab,
  minutes: u32,
  column: Column,
) {
  require is_floor_on_stone(layout)
  require thick == Slab { ..thin, thickness: thick.thickness }
  require thin.thickness < thick.thickness <= 10

  spec thin_floor = heats_after(layout, thin, minutes)[column]
  spec thick_floor = heats_after(layout, thick, minutes)[column]
  claim if thin.start == 0 and thin.fire is not none { thick_floor <= thin_floor }
  claim if thin.fire is none { thick_floor >= thin_floor }

  acts_as_column(layout, thin, minutes)
  acts_as_column(layout, thick, minutes)
  column_has_warmth(thin, minutes, 0)
  column_has_warmth(thick, minutes, 0)
  if thin.start == 0 and thin.fire is not none { warms_later(thin, thick, 2 * minutes, 0) }
  if thin.fire is none { stays_warm_longer(thin, thick, 2 * minutes, 0) }
}

spec fn is_floor_on_stone(layout: Layout) -> Bool {
  every spot: Spot {
    layout[spot] == if grid.row_of(spot) == 0 { :floor } else { :stone }
  }
}

spec fn heats_after(layout: Layout, slab: Slab, minutes: u32) -> [Int] {
  require slab.thickness <= 10
  claim result.size == grid.size

  if minutes == 0 { return range_list(0, grid.size).map(_ => slab.start) }
  before = heats_after(layout, slab, minutes - 1)
  lowest = slab.thickness * grid.columns
  under = underside(slab, before[lowest], before[max(0, lowest - grid.columns)])
  heat.soaked(held_from(lowest + grid.columns, under, before), layout, slab.snugness)
}

// The heat that everything under the slab is given as a minute begins. With the fire out, that's
// what the lowest layer will have when it trades downward, so that nothing passes either way.
spec fn underside(slab: Slab, lowest: Int, next_lowest: Int) -> Int {
  if slab.fire is some(steady) { return steady }
  if slab.thickness % 2 == 0 {
    lowest
  } else {
    lowest + (next_lowest - lowest) / heat.stone_resistance
  }
}

spec fn held_from(first: Int, held: Int, heats: [Int]) -> [Int] {
  opaque

  claim result.size == heats.size
  claim every i in 0..heats.size {
    result[i] == if i < first { heats[i] } else { held }
  }

  range_list(0, heats.size).map(i => if i < first { heats[i] } else { held })
}

spec fn column_after(slab: Slab, minutes: u32) -> [Int] {
  require slab.thickness <= 10
  claim result.size == grid.rows

  if minutes == 0 { return range_list(0, grid.rows).map(_ => slab.start) }
  later =
    heat.column_traded(heat.column_traded(held_column(slab, column_after(slab, minutes - 1)), 0), 1)
  [heat.kept(:floor, later[0], slab.snugness)] + later[1..]
}

spec fn held_column(slab: Slab, column: [Int]) -> [Int] {
  require slab.thickness < column.size

  under = underside(slab, column[slab.thickness], column[max(0, slab.thickness - 1)])
  held_from(slab.thickness + 1, under, column)
}

proof fn acts_as_column(layout: Layout, slab: Slab, minutes: u32) {
  require is_floor_on_stone(layout) and slab.thickness <= 10
  claim heat.is_layered(heats_after(layout, slab, minutes), column_after(slab, minutes))

  if minutes > 0 {
    acts_as_column(layout, slab, minutes - 1)
    before = heats_after(layout, slab, minutes - 1)
    column = column_after(slab, minutes - 1)
    lowest = slab.thickness * grid.columns
    under = underside(slab, before[lowest], before[max(0, lowest - grid.columns)])
    heat.layers_act_as_column(
      held_from(lowest + grid.columns, under, before),
      layout,
      held_column(slab, column),
    )
  }
}

proof fn column_has_warmth(slab: Slab, minutes: u32, depth: Size) {
  require depth <= slab.thickness <= 10
  claim column_after(slab, minutes)[depth] == warmth(slab, 2 * minutes, depth)

  if minutes > 0 {
    before = column_after(slab, minutes - 1)
    prove every row in 0..=slab.thickness { before[row] == warmth(slab, 2 * minutes - 2, row) } by {
      column_has_warmth(slab, minutes - 1, row)
    }

    once = heat.column_traded(held_column(slab, before), 0)
    prove every row in 0..=slab.thickness { once[row] == warmth(slab, 2 * minutes - 1, row) }
    prove if slab.thickness % 2 == 1 {
      once[slab.thickness + 1] == (slab.fire else once[slab.thickness])
    }
  }
}

// The heat at one depth of a lone column. Two turns make a minute.
spec fn warmth(slab: Slab, turn: Size, depth: Size) -> Int {
  claim 0 <= result <= max(slab.start, slab.fire else 0)

  if turn == 0 { return slab.start }
  own = warmth(slab, turn - 1, depth)
  if (turn + depth) % 2 == 0 {
    if depth == 0 { return own - heat.flow(own, 0, slab.snugness) }
    return own + heat.flow(warmth(slab, turn - 1, depth - 1), own, heat.stone_resistance)
  }

  below = if depth < slab.thickness {
    warmth(slab, turn - 1, depth + 1)
  } else {
    slab.fire else own
  }

  own - heat.flow(own, below, heat.stone_resistance)
}

// Over the same steady fire, a cold slab is never ahead of a thinner one.
pub proof fn warms_later(thin: Slab, thick: Slab, turn: Size, depth: Size) {
  require thick == Slab { ..thin, thickness: thick.thickness }
  require depth <= thin.thickness < thick.thickness
  require thin.start == 0 and thin.fire is not none
  claim warmth(thick, turn, depth) <= warmth(thin, turn, depth)

  if turn > 0 {
    warms_later(thin, thick, turn - 1, depth)
    if depth > 0 { warms_later(thin, thick, turn - 1, depth - 1) }
    if depth < thin.thickness { warms_later(thin, thick, turn - 1, depth + 1) }
  }
}

// With the fire out, a slab is never cooler than a thinner one that began as warm.
pub proof fn stays_warm_longer(thin: Slab, thick: Slab, turn: Size, depth: Size) {
  require thick == Slab { ..thin, thickness: thick.thickness }
  require depth <= thin.thickness < thick.thickness
  require thin.fire is none
  claim warmth(thick, turn, depth) >= warmth(thin, turn, depth)

  if turn > 0 {
    cools_from_the_top(thick, turn - 1, depth)
    stays_warm_longer(thin, thick, turn - 1, depth)
    if depth > 0 { stays_warm_longer(thin, thick, turn - 1, depth - 1) }
    if depth < thin.thickness { stays_warm_longer(thin, thick, turn - 1, depth + 1) }
  }
}

proof fn cools_from_the_top(slab: Slab, turn: Size, depth: Size) {
  require slab.fire is none and depth < slab.thickness
  claim warmth(slab, turn, depth) <= warmth(slab, turn, depth + 1)

  if turn > 0 {
    cools_from_the_top(slab, turn - 1, depth)
    if depth > 0 { cools_from_the_top(slab, turn - 1, depth - 1) }
    if depth + 1 < slab.thickness { cools_from_the_top(slab, turn - 1, depth + 1) }
  }
}
